// The part of the world that the map shows, in meters: the site, and a margin for its neighbors.
pub const left = -19.0
pub const top = -4.0
pub const width = 138.0
pub const height = 88.0
