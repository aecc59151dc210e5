// Runs a large municipality through each call, and prints the times: 40 by 40 km in 10 m cells.
#include "check.h"

enum { SIDE = 4000, CELLS = SIDE * SIDE, ACROSS = 20, POINTS_PER_BORDER = 1000, HOLES_ACROSS = 200 };
enum { WATER = 0, HOUSES = 1, FLATS = 2, UNSURVEYED = 3 };

static uint8_t land_use[CELLS];
static float noise[CELLS];
static double covered[CELLS];
static gridtotals_Grid land_grid, noise_grid;
static const gridtotals_LandUse uses[] = {{.code = HOUSES, .weight = 1}, {.code = FLATS, .weight = 3.5}};
static double seconds_covering, seconds_summarizing, seconds_distributing;

static void make_grids(void) {
  for (int i = 0; i < CELLS; i++) {
    land_use[i] = (uint8_t)(4 * hash(1, i));
    noise[i] = hash(2, i) < 0.05 ? NAN : (float)(40 + 35 * hash(3, i));
  }

  gridtotals_Frame frame = unit_frame(SIDE, SIDE);
  land_grid = gridtotals_uint8_grid(&frame, (gridtotals_Bytes){land_use, CELLS}, UNSURVEYED);
  noise_grid = gridtotals_float32_grid(&frame, (gridtotals_F32Slice){noise, CELLS}, NAN);
}

// Makes all three calls, checks that they agree with each other, and adds the zone to `covered`.
static void run_zone(const gridtotals_Polygon *shape, int64_t homes) {
  const double percents[] = {5, 50, 95};
  double start = now();
  gridtotals_Coverage coverage = cover(land_grid.frame, zone_of(shape));
  seconds_covering += now() - start;

  start = now();
  gridtotals_SummaryOrProblem summary =
    gridtotals_summarize(zone_of(shape), &noise_grid, no_weights, (gridtotals_F64Slice){percents, 3});
  seconds_summarizing += now() - start;

  start = now();
  gridtotals_DistributionOrProblem spread =
    gridtotals_distribute(zone_of(shape), homes, &land_grid, (gridtotals_LandUseSlice){uses, COUNT(uses)});
  seconds_distributing += now() - start;

  CHECK(spread.kind == gridtotals_DistributionOrProblem_ok);
  CHECK(summary.kind == gridtotals_SummaryOrProblem_ok && summary.ok.statistics.is_some);
  gridtotals_Statistics found = summary.ok.statistics.value;

  long double total = 0, known = 0, below_median = 0, up_to_median = 0;
  for (Walk at = walk(&coverage, SIDE); next_cell(&at);) {
    covered[at.cell] += at.fraction;
    float value = noise[at.cell];
    if (isnan(value)) continue;
    known += at.fraction;
    total += at.fraction * value;
    if (value < found.percentiles.data[1]) below_median += at.fraction;
    if (value <= found.percentiles.data[1]) up_to_median += at.fraction;
  }
  CHECK(fabsl(found.total / total - 1) < 1e-12 && fabsl(summary.ok.areas.known / known - 1) < 1e-12);
  CHECK(below_median < known / 2 && known / 2 <= up_to_median);

  for (size_t i = 0; i < spread.ok.placements.size; i++) {
    gridtotals_Placement at = spread.ok.placements.data[i];
    uint8_t code = land_use[at.row * SIDE + at.column];
    CHECK(code == HOUSES || code == FLATS);
    homes -= at.homes;
  }
  CHECK(homes == 0);

  gridtotals_drop_Coverage(&coverage);
  gridtotals_drop_Summary(&summary.ok);
  gridtotals_drop_Distribution(&spread.ok);
}

// The zones since the last time should have covered each cell exactly once.
static void finish(const char *name) {
  for (int i = 0; i < CELLS; i++) {
    CHECK(fabs(covered[i] - 1) < 3e-8);
    covered[i] = 0;
  }

  printf("%s: cover %.2f s, summarize %.2f s, distribute %.2f s\n",
    name, seconds_covering, seconds_summarizing, seconds_distributing);
  seconds_covering = seconds_summarizing = seconds_distributing = 0;
}

// How far to push a border's point sideways. It's less near the ends, or borders would cross there.
static double jitter(int64_t along, int64_t across) {
  int64_t offset = along % POINTS_PER_BORDER;
  return fmin(10, fmin(offset, POINTS_PER_BORDER - offset) / 4) * hash(along, across);
}

// Makes a square mesh wavy and ragged, in a way that the districts on both sides agree on.
static gridtotals_Point ragged(int64_t mesh_x, int64_t mesh_y) {
  double x = mesh_x + jitter(mesh_y, mesh_x), y = mesh_y + jitter(mesh_x, mesh_y);
  double scale = (SIDE + 40.0) / (ACROSS * POINTS_PER_BORDER);
  return (gridtotals_Point){x * scale - 20 + 9 * sin(y / 170), y * scale - 20 + 9 * sin(x / 190)};
}

static void run_districts(void) {
  enum { N = POINTS_PER_BORDER };
  static gridtotals_Point ring[4 * N];
  for (int district = 0; district < ACROSS * ACROSS; district++) {
    int64_t x = district % ACROSS * N, y = district / ACROSS * N;
    for (int i = 0; i < N; i++) {
      ring[i] = ragged(x + i, y);
      ring[N + i] = ragged(x + N, y + i);
      ring[2 * N + i] = ragged(x + N - i, y + N);
      ring[3 * N + i] = ragged(x, y + N - i);
    }
    run_zone(&(gridtotals_Polygon){.outer = {ring, 4 * N}}, 100 + 7 * district);
  }
  finish("400 districts of 4,000 points");
}

static void run_one_zone_with_ponds(void) {
  static gridtotals_Point points[HOLES_ACROSS * HOLES_ACROSS][6];
  static gridtotals_PointSlice holes[HOLES_ACROSS * HOLES_ACROSS];
  double pitch = (double)SIDE / HOLES_ACROSS;
  for (size_t i = 0; i < COUNT(holes); i++) {
    for (int corner = 0; corner < 6; corner++) {
      double radius = pitch * (0.1 + 0.3 * hash(i, corner)), angle = corner + hash(i, 9);
      points[i][corner] = (gridtotals_Point){
        (i % HOLES_ACROSS + 0.5) * pitch + radius * cos(angle),
        (i / HOLES_ACROSS + 0.5) * pitch + radius * sin(angle),
      };
    }
    holes[i] = (gridtotals_PointSlice){points[i], 6};

    // The pond's own coverage should make up for the hole.
    gridtotals_Polygon water = {.outer = holes[i]};
    gridtotals_Coverage pond = cover(land_grid.frame, zone_of(&water));
    for (Walk at = walk(&pond, SIDE); next_cell(&at);) covered[at.cell] += at.fraction;
    gridtotals_drop_Coverage(&pond);
  }

  Rectangle all = around(land_grid.frame);
  run_zone(&(gridtotals_Polygon){.outer = ring_of(&all), .holes = {holes, COUNT(holes)}}, 480000);
  finish("one zone with 40,000 holes");
}

int main(void) {
  make_grids();
  run_districts();
  run_one_zone_with_ponds();
}
