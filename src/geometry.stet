// Points on a flat map, in whole centimeters.

// Up to 10,000 km from the origin, which covers a UTM zone from the equator to the pole.
pub type Coordinate = Int where -1_000_000_000 <= it <= 1_000_000_000

pub data Point { x: Coordinate, y: Coordinate }
