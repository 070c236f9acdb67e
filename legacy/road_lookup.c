#include "road_lookup.h"

#include <math.h>

static double squared_distance(map_point a, map_point b) {
  double dx = b.x - a.x, dy = b.y - a.y;
  return dx * dx + dy * dy;
}

static double segment_length(const map_point *line, size_t segment) {
  return sqrt(squared_distance(line[segment], line[segment + 1]));
}

map_point road_midpoint(const map_point *line, size_t count, size_t *segment) {
  double total = 0;
  for (size_t i = 0; i + 1 < count; i++) total += segment_length(line, i);

  double left = total / 2;
  size_t at = 0;
  while (at + 2 < count && left > segment_length(line, at)) left -= segment_length(line, at++);

  double length = segment_length(line, at);
  double share = length > 0 ? left / length : 0;
  map_point start = line[at], end = line[at + 1];

  /* Rounding can leave the midpoint a hair past the joint that it's really on. This only changes
     which segment is named, and not the point, so the choice of road is what it always was. */
  while (at > 0 && left <= total * 1e-12) left += segment_length(line, --at);
  *segment = at;
  return (map_point){start.x + share * (end.x - start.x), start.y + share * (end.y - start.y)};
}

size_t closest_midpoint(const map_point *midpoints, size_t count, map_point report) {
  size_t closest = 0;
  double least = INFINITY;
  for (size_t i = 0; i < count; i++) {
    double distance = squared_distance(midpoints[i], report);
    if (distance < least) {
      least = distance;
      closest = i;
    }
  }

  return closest;
}
