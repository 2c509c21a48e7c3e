// Stations are grouped by their terrain, and each group has its own tallies.
pub type Terrain = coastal | valley | mountain

pub const terrain_count = 3

// A terrain's position, as the vector code holds it.
pub type TerrainIndex = u32 where it < terrain_count
