// Checks whether an ensemble of weather forecasts is as uncertain as it should be.

pub module
