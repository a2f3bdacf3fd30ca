// What the foreman is doing on the map.
import ./geometry { Point }
import ./grid { Spot }

// The raindrop stays where it was put, so that its path follows each change to the layout.
pub var raindrop: Spot? = none

pub fn press(point: Point) { @raindrop = Spot.nearest(point) }
