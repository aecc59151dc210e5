// Tests that long, thin rings that cross each other are covered quickly, and give the right ground.
#include <string.h>
#include "time_limit.h"

// A polder is a square with a ditch of 5 m every 30 m, in both directions. It's on hectare cells.
enum { MOST_DITCHES = 600, POLDER_CELLS = 600 };
static const gridtotals_Frame hectares = {
  .origin = {125000, 493000}, .step_x = 100, .step_y = -100, .columns = POLDER_CELLS, .rows = POLDER_CELLS,
};

// The square comes first, and then its ditches. Each ring borrows the shape at the same index.
static Rectangle shapes[1 + 2 * MOST_DITCHES];
static gridtotals_PointSlice rings[1 + 2 * MOST_DITCHES];

// Turns a rectangle about the polder's corner.
static Rectangle turned(double angle, Rectangle plain) {
  Rectangle result;
  for (int i = 0; i < 4; i++) {
    gridtotals_Point at = plain.corners[i];
    result.corners[i] = (gridtotals_Point){
      155000 + at.x * cos(angle) - at.y * sin(angle),
      463000 + at.x * sin(angle) + at.y * cos(angle),
    };
  }
  return result;
}

static Rectangle beginning_at(int corner, Rectangle shape) {
  Rectangle result;
  for (int i = 0; i < 4; i++) result.corners[i] = shape.corners[(corner + i) % 4];
  return result;
}

// Makes the square and its 2n ditches.
static void make_polder(int n, double angle, double width) {
  shapes[0] = turned(angle, rectangle(0, 0, 30 * n, 30 * n));
  for (int i = 0; i < n; i++) {
    shapes[1 + 2 * i] = turned(angle, rectangle(30 * i, 0, 30 * i + width, 30 * n));
    shapes[2 + 2 * i] = turned(angle, rectangle(0, 30 * i, 30 * n, 30 * i + width));
  }
  for (int i = 0; i <= 2 * n; i++) rings[i] = ring_of(&shapes[i]);
}

typedef double Fractions[POLDER_CELLS * POLDER_CELLS];

// Returns the zone's area.
static double cover_hectares(gridtotals_PolygonSlice zone, Fractions fractions) {
  gridtotals_Coverage coverage = cover(hectares, zone);
  double area = 0;
  memset(fractions, 0, sizeof(Fractions));
  for (Walk at = walk(&coverage, POLDER_CELLS); next_cell(&at);) {
    fractions[at.cell] = at.fraction;
    area += at.fraction;
  }
  gridtotals_drop_Coverage(&coverage);
  return area;
}

static void check_same_ground(gridtotals_PolygonSlice zone, gridtotals_Polygon simple, double area) {
  static Fractions found, expected;
  CHECK(fabs(cover_hectares(zone, found) - area) < 0.001);
  cover_hectares(zone_of(&simple), expected);
  for (size_t i = 0; i < COUNT(found); i++) {
    CHECK((found[i] > 0) == (expected[i] > 0) && fabs(found[i] - expected[i]) <= 2e-8);
  }
}

// The chosen rings have to cover just the square, which has n ditches each way.
static void check_as_parts(const gridtotals_PointSlice *chosen, size_t count, int n) {
  static gridtotals_Polygon parts[1 + 2 * MOST_DITCHES];
  for (size_t i = 0; i < count; i++) parts[i] = (gridtotals_Polygon){.outer = chosen[i]};
  check_same_ground((gridtotals_PolygonSlice){parts, count}, (gridtotals_Polygon){.outer = rings[0]}, 0.09 * n * n);
}

static void check_as_holes(const gridtotals_PointSlice *chosen, size_t count, int n) {
  Rectangle all = around(hectares);
  check_same_ground(zone_of(&(gridtotals_Polygon){.outer = ring_of(&all), .holes = {chosen, count}}),
    (gridtotals_Polygon){.outer = ring_of(&all), .holes = {&rings[0], 1}}, 360000 - 0.09 * n * n);
}

static void test_ditches(void) {
  begin("a district with its own 1,200 ditches as parts");
  make_polder(600, 0.3, 5);
  check_as_parts(rings, 1201, 600);

  begin("a square and its 800 ditches as holes");
  make_polder(400, 0.3, 5);
  check_as_holes(rings, 801, 400);
}

// However the parts cross and in whatever order they come, it mustn't take long to find a square.
static void test_crossings(int seed) {
  enum { N = 400, DITCHES = 2 * N };
  static gridtotals_Polygon parts[1 + DITCHES];

  // Some are nearly level, where each ditch crosses hundreds of others within a hair's height.
  double angle = seed % 2 == 0 ? 2 * M_PI * hash(seed, 0) : pow(10, -2 - 5 * hash(seed, 0));
  gridtotals_PointSlice *ditches = rings + 1;

  // Wide ditches overlap, and fill the square without its help. The last two are cut to fit it.
  bool is_wide = seed % 3 == 0;
  make_polder(N, angle, is_wide ? 40 : 5);
  if (is_wide) {
    shapes[DITCHES - 1] = turned(angle, rectangle(30 * (N - 1), 0, 30 * N, 30 * N));
    shapes[DITCHES] = turned(angle, rectangle(0, 30 * (N - 1), 30 * N, 30 * N));
  }

  // A ring may begin at any corner, which changes the parts that are merged first.
  for (int i = 1; i <= DITCHES; i++) shapes[i] = beginning_at((int)(4 * hash(seed, i)), shapes[i]);

  printf("turned by %g: ", angle);
  begin(is_wide ? "ditches that fill a square" : "ditches in a square");
  check_as_parts(is_wide ? ditches : rings, is_wide ? DITCHES : 1 + DITCHES, N);
  check_as_holes(is_wide ? ditches : rings, is_wide ? DITCHES : 1 + DITCHES, N);

  // Here the ditches are cut out of the square, and then put back.
  parts[0] = (gridtotals_Polygon){.outer = rings[0], .holes = {ditches, DITCHES}};
  for (int i = 0; i < DITCHES; i++) parts[1 + i] = (gridtotals_Polygon){.outer = ditches[i]};
  check_same_ground((gridtotals_PolygonSlice){parts, 1 + DITCHES}, (gridtotals_Polygon){.outer = rings[0]}, 0.09 * N * N);
}

int main(void) {
  test_ditches();
  for (int seed = 1; seed <= 6; seed++) test_crossings(seed);
}
