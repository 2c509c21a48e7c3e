# ensemble

A Stet package that checks whether an ensemble of weather forecasts is as uncertain as it should be.
