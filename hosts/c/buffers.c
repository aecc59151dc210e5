// Tests that thousands of buffers that overlap are covered quickly, as parts and as holes.
#include "time_limit.h"

enum { SIDE = 400, RINGS = 4000, CORNERS = 32 };

static double area_of(gridtotals_PolygonSlice zone) {
  gridtotals_Coverage coverage = cover(unit_frame(SIDE, SIDE), zone);
  CHECK(coverage.off_grid == 0);

  double area = 0;
  for (Walk at = walk(&coverage, SIDE); next_cell(&at);) area += at.fraction;
  gridtotals_drop_Coverage(&coverage);
  return area;
}

// Ellipses whose centers are scattered over a square in the middle of the frame. Sizes are in cells.
typedef struct {
  const char *name;
  double spread, long_radius, short_radius;
} Crowd;

static const Crowd crowds[] = {
  {"buffers of 300 m around addresses, in a town that's 3 km wide", 300, 30, 30},
  {"long buffers around streets", 300, 45, 6},
  {"buffers around one spot", 1, 100, 100},
  {"copies of one buffer", 0, 100, 100},
  {"small buffers, of which a few meet", 300, 2, 2},
};

// The rings are first a zone's parts, and then its holes. Those two have to fill the frame.
static void test_crowd(Crowd crowd) {
  static gridtotals_Point points[RINGS][CORNERS];
  static gridtotals_PointSlice rings[RINGS];
  static gridtotals_Polygon parts[RINGS];
  for (int i = 0; i < RINGS; i++) {
    double x = SIDE / 2 + crowd.spread * (hash(1, i) - 0.5), y = SIDE / 2 + crowd.spread * (hash(2, i) - 0.5);
    double turn = crowd.long_radius == crowd.short_radius ? 0 : M_PI * hash(3, i);
    for (int corner = 0; corner < CORNERS; corner++) {
      double angle = corner * 2 * M_PI / CORNERS;
      double along = crowd.long_radius * cos(angle), across = crowd.short_radius * sin(angle);
      points[i][corner] = (gridtotals_Point){
        x + along * cos(turn) - across * sin(turn), y + along * sin(turn) + across * cos(turn),
      };
    }
    rings[i] = (gridtotals_PointSlice){points[i], CORNERS};
    parts[i] = (gridtotals_Polygon){.outer = rings[i]};
  }

  begin(crowd.name);
  Rectangle all = around(unit_frame(SIDE, SIDE));
  double inside = area_of((gridtotals_PolygonSlice){parts, RINGS});
  double outside = area_of(zone_of(&(gridtotals_Polygon){.outer = ring_of(&all), .holes = {rings, RINGS}}));
  CHECK(fabs(inside + outside - SIDE * SIDE) < 1e-4);

  // A crowd that's dense enough leaves no gap, and reaches well past its square.
  double widest = crowd.spread + 2 * crowd.long_radius;
  CHECK(inside < widest * widest);
  if (crowd.long_radius >= 30) CHECK(inside > pow(crowd.spread + 4.0 / 3 * crowd.short_radius, 2));
}

int main(void) {
  for (size_t i = 0; i < COUNT(crowds); i++) test_crowd(crowds[i]);
}
