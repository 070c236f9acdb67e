// Reads the roads file. Each row is a stretch of road that has one owner and one width, so a road
// that changes hands or crosses a bridge takes several rows.
import ./geometry { Line, Point }
import ./meters { Length }
import ./midpoint { Centerline }
import ./rows { BadInput, Row }
import ./street_names

pub const columns: [Str] = ["road", "street", "owner", "width", "bridge", "centerline"]

pub data Stretch {
  road: Text,
  street: Text,
  street_key: Text,
  owner: Text,
  width: Length,
  is_bridge: Bool,
}

// Names the road for a person, as in "A12 Mill Lane".
pub fn Stretch.label(self) -> Text {
  if @street.is_empty() { @road } else { "{@road} {@street}" }
}

// A straight piece of a stretch. There may be thousands, so they share it.
pub data Segment { stretch: Frozen<Stretch>, line: Line }

// Each segment starts where the one before it ends.
pub data Road { segments: List<Segment> } where segments.size > 0

pub type Roads = List<Road> where it.size > 0

pub fn owners(map: [Road]) -> Set<Str> {
  var found = Set<Str>()
  for road in map {
    for segment in road.segments { found.add(segment.stretch.owner) }
  }

  found
}

pub fn Road.centerline(self) -> Centerline {
  // The old lookup names a segment by its position, so no point may be dropped or added.
  claim result.size == @segments.size + 1 and result[0] == @segments[0].line.start
  claim every i, segment in @segments { result[i + 1] == segment.line.end }

  [@segments[0].line.start] + @segments.map(segment => segment.line.end)
}

// Reads "LINESTRING (0 0, 10 5)", which is how map software writes a line in a CSV file.
fn read_centerline(text: Str) -> Centerline? {
  (keyword, rest) = text.cut('(')
  if not keyword.trim().equals_no_case_ascii("LINESTRING") { return none }

  var points = List<Point>()
  for pair in (try (try rest).strip_suffix(")")).split(',') {
    [x, y] = pair.words().list() else return none
    points.push(try meters.read_point(x, y))
  }

  Centerline.of(points)
}

fn read_segments(row: Row) -> List<Segment> {
  stretch = Frozen.of(Stretch {
    road: row.required_cell("road"),
    street: row.cell("street"),
    street_key: street_names.key(row.cell("street")),
    owner: row.required_cell("owner"),
    width: meters.read_length(row.cell("width"))
      else fail row.error("width must be a number of meters, from 0 to 10,000,000"),
    is_bridge: match row.cell("bridge").lower_ascii() {
      "yes" => true
      "no" | "" => false
      else => fail row.error("bridge must be yes, no or blank")
    },
  })

  points = read_centerline(row.cell("centerline")) else fail row.error(
    "centerline must be like LINESTRING (0 0, 10 5), with two or more points, in meters up to 10,000,000"
  )
  List.filled_by(points.size - 1, i => Segment {
    stretch,
    line: Line { start: points[i], end: points[i + 1] },
  })
}

// Returns the roads in the order that they first appear.
pub fn read(text: Str) -> Roads {
  var by_id = Map<Text, List<Segment>>()
  rows.each_row(text, columns, multiline: ["centerline"], row => {
    added = read_segments(row)
    edit segments = by_id.get_or_insert(row.cell("road"), [])
    if segments.last() is some(last) and last.line.end != added[0].line.start {
      fail row.error("road {row.cell("road")} doesn't go on from where its last stretch ended")
    }

    segments.append(added)
  })

  Roads.of(by_id.map((_, segments) => Road { segments }))
    else fail BadInput { line: 1, message: "there are no roads" }
}
