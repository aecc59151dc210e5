// Tests that crowded input doesn't take far longer than its size calls for. Each case should take
// a second or two at most, so the limit leaves room for a slow machine.
#include <signal.h>
#include <string.h>
#include <sys/time.h>
#include <unistd.h>
#include "check.h"

enum { SIDE = 400, RINGS = 4000, CORNERS = 32, SECONDS = 20 };

static void give_up(int signal_number) {
  static const char message[] = "failed: that case is taking too long\n";
  _exit(write(STDERR_FILENO, message, sizeof message - 1) < 0 ? signal_number : 1);
}

// Ends the program if the case uses more than its share of the processor's time.
static void begin(const char *name) {
  puts(name);
  fflush(stdout);
  signal(SIGVTALRM, give_up);
  CHECK(setitimer(ITIMER_VIRTUAL, &(struct itimerval){.it_value = {.tv_sec = SECONDS}}, NULL) == 0);
}

static double area_of(gridtotals_PolygonSlice zone) {
  gridtotals_Coverage coverage = cover(unit_frame(SIDE, SIDE), zone);
  CHECK(coverage.off_grid == 0);

  double area = 0;
  for (Walk at = walk(&coverage, SIDE); next_cell(&at);) area += at.fraction;
  gridtotals_drop_Coverage(&coverage);
  return area;
}

// Ellipses whose centers are scattered over a square in the middle of the frame. Sizes are in cells.
typedef struct {
  const char *name;
  double spread, long_radius, short_radius;
} Crowd;

static const Crowd crowds[] = {
  {"buffers of 300 m around addresses, in a town that's 3 km wide", 300, 30, 30},
  {"long buffers around streets", 300, 45, 6},
  {"buffers around one spot", 1, 100, 100},
  {"copies of one buffer", 0, 100, 100},
  {"small buffers, of which a few meet", 300, 2, 2},
};

// The rings are first a zone's parts, and then its holes. Those two have to fill the frame.
static void test_crowd(Crowd crowd) {
  static gridtotals_Point points[RINGS][CORNERS];
  static gridtotals_PointSlice rings[RINGS];
  static gridtotals_Polygon parts[RINGS];
  for (int i = 0; i < RINGS; i++) {
    double x = SIDE / 2 + crowd.spread * (hash(1, i) - 0.5), y = SIDE / 2 + crowd.spread * (hash(2, i) - 0.5);
    double turn = crowd.long_radius == crowd.short_radius ? 0 : M_PI * hash(3, i);
    for (int corner = 0; corner < CORNERS; corner++) {
      double angle = corner * 2 * M_PI / CORNERS;
      double along = crowd.long_radius * cos(angle), across = crowd.short_radius * sin(angle);
      points[i][corner] = (gridtotals_Point){
        x + along * cos(turn) - across * sin(turn), y + along * sin(turn) + across * cos(turn),
      };
    }
    rings[i] = (gridtotals_PointSlice){points[i], CORNERS};
    parts[i] = (gridtotals_Polygon){.outer = rings[i]};
  }

  begin(crowd.name);
  Rectangle all = around(unit_frame(SIDE, SIDE));
  double inside = area_of((gridtotals_PolygonSlice){parts, RINGS});
  double outside = area_of(zone_of(&(gridtotals_Polygon){.outer = ring_of(&all), .holes = {rings, RINGS}}));
  CHECK(fabs(inside + outside - SIDE * SIDE) < 1e-4);

  // A crowd that's dense enough leaves no gap, and reaches well past its square.
  double widest = crowd.spread + 2 * crowd.long_radius;
  CHECK(inside < widest * widest);
  if (crowd.long_radius >= 30) CHECK(inside > pow(crowd.spread + 4.0 / 3 * crowd.short_radius, 2));
}

// A polder is a square with a ditch of 5 m every 30 m, in both directions. It's on hectare cells.
enum { MOST_DITCHES = 600, POLDER_CELLS = 600 };
static const gridtotals_Frame hectares = {
  .origin = {125000, 493000}, .step_x = 100, .step_y = -100, .columns = POLDER_CELLS, .rows = POLDER_CELLS,
};

// Makes a rectangle that's turned about the polder's corner. It lasts until the program ends.
static gridtotals_PointSlice turned(double angle, double left, double bottom, double right, double top) {
  static gridtotals_Point store[100000];
  static size_t used;
  CHECK(used + 4 <= COUNT(store));

  const gridtotals_Point plain[] = {{left, bottom}, {right, bottom}, {right, top}, {left, top}};
  for (int i = 0; i < 4; i++) {
    store[used++] = (gridtotals_Point){
      155000 + plain[i].x * cos(angle) - plain[i].y * sin(angle),
      463000 + plain[i].x * sin(angle) + plain[i].y * cos(angle),
    };
  }
  return (gridtotals_PointSlice){&store[used - 4], 4};
}

// Fills `rings` with the square and then its 2n ditches.
static void make_polder(gridtotals_PointSlice *rings, int n, double angle, double width) {
  rings[0] = turned(angle, 0, 0, 30 * n, 30 * n);
  for (int i = 0; i < n; i++) {
    rings[1 + 2 * i] = turned(angle, 30 * i, 0, 30 * i + width, 30 * n);
    rings[2 + 2 * i] = turned(angle, 0, 30 * i, 30 * n, 30 * i + width);
  }
}

typedef double Fractions[POLDER_CELLS * POLDER_CELLS];

// Returns the zone's area.
static double cover_hectares(gridtotals_PolygonSlice zone, Fractions fractions) {
  gridtotals_Coverage coverage = cover(hectares, zone);
  double area = 0;
  memset(fractions, 0, sizeof(Fractions));
  for (Walk at = walk(&coverage, POLDER_CELLS); next_cell(&at);) {
    fractions[at.cell] = at.fraction;
    area += at.fraction;
  }
  gridtotals_drop_Coverage(&coverage);
  return area;
}

static void check_same_ground(gridtotals_PolygonSlice zone, gridtotals_Polygon simple, double area) {
  static Fractions found, expected;
  CHECK(fabs(cover_hectares(zone, found) - area) < 0.001);
  cover_hectares(zone_of(&simple), expected);
  for (size_t i = 0; i < COUNT(found); i++) {
    CHECK((found[i] > 0) == (expected[i] > 0) && fabs(found[i] - expected[i]) <= 2e-8);
  }
}

static void check_as_parts(const gridtotals_PointSlice *rings, size_t count, gridtotals_PointSlice square, int n) {
  static gridtotals_Polygon parts[1 + 2 * MOST_DITCHES];
  for (size_t i = 0; i < count; i++) parts[i] = (gridtotals_Polygon){.outer = rings[i]};
  check_same_ground((gridtotals_PolygonSlice){parts, count}, (gridtotals_Polygon){.outer = square}, 0.09 * n * n);
}

static void check_as_holes(const gridtotals_PointSlice *rings, size_t count, gridtotals_PointSlice square, int n) {
  Rectangle all = around(hectares);
  check_same_ground(zone_of(&(gridtotals_Polygon){.outer = ring_of(&all), .holes = {rings, count}}),
    (gridtotals_Polygon){.outer = ring_of(&all), .holes = {&square, 1}}, 360000 - 0.09 * n * n);
}

static void test_ditches(void) {
  static gridtotals_PointSlice rings[1 + 2 * MOST_DITCHES];
  begin("a district with its own 1,200 ditches as parts");
  make_polder(rings, 600, 0.3, 5);
  check_as_parts(rings, 1201, rings[0], 600);

  begin("a square and its 800 ditches as holes");
  make_polder(rings, 400, 0.3, 5);
  check_as_holes(rings, 801, rings[0], 400);
}

// However the parts cross and in whatever order they come, it mustn't take long to find a square.
static void test_crossings(int seed) {
  enum { N = 400, DITCHES = 2 * N };
  static gridtotals_PointSlice rings[1 + DITCHES];
  static gridtotals_Polygon parts[1 + DITCHES];

  // Some are nearly level, where each ditch crosses hundreds of others within a hair's height.
  double angle = seed % 2 == 0 ? 2 * M_PI * hash(seed, 0) : pow(10, -2 - 5 * hash(seed, 0));
  gridtotals_PointSlice *ditches = rings + 1;

  // Wide ditches overlap, and fill the square without its help. The last two are cut to fit it.
  bool is_wide = seed % 3 == 0;
  make_polder(rings, N, angle, is_wide ? 40 : 5);
  if (is_wide) {
    ditches[DITCHES - 2] = turned(angle, 30 * (N - 1), 0, 30 * N, 30 * N);
    ditches[DITCHES - 1] = turned(angle, 0, 30 * (N - 1), 30 * N, 30 * N);
  }

  // A ring may begin at any corner, which changes the parts that are merged first.
  for (int i = 0; i < DITCHES; i++) {
    gridtotals_Point *points = (gridtotals_Point *)ditches[i].data, plain[4];
    memcpy(plain, points, sizeof plain);
    for (int corner = 0; corner < 4; corner++) points[corner] = plain[(corner + (int)(4 * hash(seed, 1 + i))) % 4];
  }

  printf("turned by %g: ", angle);
  begin(is_wide ? "ditches that fill a square" : "ditches in a square");
  check_as_parts(is_wide ? ditches : rings, is_wide ? DITCHES : 1 + DITCHES, rings[0], N);
  check_as_holes(is_wide ? ditches : rings, is_wide ? DITCHES : 1 + DITCHES, rings[0], N);

  // Here the ditches are cut out of the square, and then put back.
  parts[0] = (gridtotals_Polygon){.outer = rings[0], .holes = {ditches, DITCHES}};
  for (int i = 0; i < DITCHES; i++) parts[1 + i] = (gridtotals_Polygon){.outer = ditches[i]};
  check_same_ground((gridtotals_PolygonSlice){parts, 1 + DITCHES}, (gridtotals_Polygon){.outer = rings[0]}, 0.09 * N * N);
}

// A grid of parcel numbers, each with its own weight, is how a job gives weights cell by cell.
static void test_parcels(void) {
  enum { ACROSS = 1000, CELLS = ACROSS * ACROSS, PARCELS = 250000 };
  static int32_t codes[CELLS];
  static gridtotals_LandUse uses[PARCELS];
  for (int i = 0; i < CELLS; i++) codes[i] = i % PARCELS;
  for (int i = 0; i < PARCELS; i++) uses[i] = (gridtotals_LandUse){.code = i, .weight = i % 2};

  begin("250,000 parcels");
  gridtotals_Frame frame = unit_frame(ACROSS, ACROSS);
  gridtotals_Grid land = gridtotals_int32_grid(&frame, (gridtotals_I32Slice){codes, CELLS}, NAN);
  Rectangle all = around(frame);
  gridtotals_DistributionOrProblem spread = gridtotals_distribute(
    zone_of(&(gridtotals_Polygon){.outer = ring_of(&all)}), CELLS / 2, &land, (gridtotals_LandUseSlice){uses, PARCELS});

  CHECK(spread.kind == gridtotals_DistributionOrProblem_ok && spread.ok.placements.size == CELLS / 2);
  for (size_t i = 0; i < spread.ok.placements.size; i++) {
    CHECK(spread.ok.placements.data[i].column % 2 == 1 && spread.ok.placements.data[i].homes == 1);
  }
  gridtotals_drop_Distribution(&spread.ok);
}

int main(void) {
  for (size_t i = 0; i < COUNT(crowds); i++) test_crowd(crowds[i]);
  test_ditches();
  for (int seed = 1; seed <= 6; seed++) test_crossings(seed);
  test_parcels();
}
