// The C side of midpoint.stet, which passes its roads and reports to the lookup in legacy/.
// files: legacy
// cc: -Ilegacy legacy/road_lookup.c -lm
#include "stet.h"
#include "road_lookup.h"

static map_point to_map_point(Point point) {
  return (map_point){(double)point.x, (double)point.y};
}

static PickList midpoint_look_up(PointListList roads, PointList reports) {
  map_point *midpoints = stet_allocate(roads.size * sizeof *midpoints);
  size_t *segments = stet_allocate(roads.size * sizeof *segments);
  for (size_t road = 0; road < roads.size; road++) {
    PointList points = roads.data[road];
    map_point *line = stet_allocate(points.size * sizeof *line);
    for (size_t i = 0; i < points.size; i++) line[i] = to_map_point(points.data[i]);
    midpoints[road] = road_midpoint(line, points.size, &segments[road]);
  }

  PickList picks = {0};
  for (size_t i = 0; i < reports.size; i++) {
    size_t road = closest_midpoint(midpoints, roads.size, to_map_point(reports.data[i]));
    stet_push(&picks, (Pick){.road = (int64_t)road, .segment = (int64_t)segments[road]});
  }

  return picks;
}
