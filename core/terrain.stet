// Stations are grouped by their terrain, and each group has its own tallies.
pub type Terrain = coastal | valley | mountain

pub const terrain_count = 3
