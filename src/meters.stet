// People read and write meters, and the program works in whole centimeters.
import ./geometry { Coordinate, Point }

pub type Meters = Decimal(2)

// A width or a limit, in centimeters. It's no larger than the map.
pub type Length = Int where 0 <= it <= 1_000_000_000

// Map exports have many decimal places, so those beyond a centimeter are rounded.
fn read_centimeters(text: Str) -> Int? { Meters.from_float(try text.to_float(), :half_even)?.units }

pub fn read_length(text: Str) -> Length? { Length.of(try read_centimeters(text)) }

pub fn read_point(x: Str, y: Str) -> Point? {
  Point {
    x: try Coordinate.of(try read_centimeters(x)),
    y: try Coordinate.of(try read_centimeters(y)),
  }
}

pub fn show(centimeters: Int) -> Text { Meters.units(centimeters).text() }

expect read_length("7.5") == 750 and read_length("0.29") == 29 and read_length("1.23789") == 124
expect read_length(each("", "-1", "wide", "NaN", "inf", "1e300", "7,5")) is none
expect read_point("-10000000", "10000000") == Point { x: -1_000_000_000, y: 1_000_000_000 }
expect read_point("0", "10000000.01") is none

test "a point reads back as it was shown" (point: Point) {
  expect read_point(show(point.x), show(point.y)) == point
}
