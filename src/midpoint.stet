// The city's older lookup, which picks the road whose midpoint is closest. It's the C code in
// legacy/, and midpoint.c connects it to this port.
import ./geometry { Point }

// A road, and the straight segment of it that holds its midpoint. Both count from 0.
pub data Pick { road: Size, segment: Size }

pub type Centerline = List<Point> where it.size >= 2

pub port Midpoints {
  // Returns a pick for each report, in order. A tie goes to the road that comes first.
  look_up(roads: [Centerline], reports: [Point]) readonly -> List<Pick>
    require roads.size > 0
}
