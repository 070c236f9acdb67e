/* The reporting line's street lookup. It knows each road only by its midpoint. */
#ifndef ROAD_LOOKUP_H
#define ROAD_LOOKUP_H

#include <stddef.h>

typedef struct { double x, y; } map_point;

/* Returns the point halfway along a line of at least two points, and sets *segment to the index of
   the segment that holds it. Where two segments meet there, that's the earlier one. */
map_point road_midpoint(const map_point *line, size_t count, size_t *segment);

/* Returns the index of the first midpoint that's closest to the report. There must be one. */
size_t closest_midpoint(const map_point *midpoints, size_t count, map_point report);

#endif
