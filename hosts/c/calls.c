// Tests what only a C caller can get wrong or see: layouts in memory, zeroed structs and threads.
#include <pthread.h>
#include <string.h>
#include "check.h"

static const gridtotals_Point corners[] = {{0, 0}, {1.5, 0}, {1.5, 2}, {0, 2}};
static const gridtotals_Polygon district = {.outer = {corners, COUNT(corners)}};

// A raster with two layers, whose items alternate. It's stored from the last row up, with padding
// after each row.
enum { LAND_USE, NOISE };
static const int16_t raster[] = {
  1, 70, 0, -9999, 777,
  1, 50, 1, 60, 777,
};

// This grid is filled in by hand on purpose, to test that a job can still do that. It's safer to
// make one with a call, as the other tests do.
static gridtotals_Grid layer(int index) {
  return (gridtotals_Grid){
    .frame = unit_frame(2, 2),
    .samples = {.kind = gridtotals_Samples_int16, .int16 = {raster, COUNT(raster)}},
    .first = 5 + index, .row_stride = -5, .column_stride = 2, .nodata = {true, -9999},
  };
}

static const gridtotals_LandUse houses = {.code = 1, .weight = 1};

static void test_cover(void) {
  gridtotals_Frame frame = unit_frame(2, 1);
  gridtotals_CoverageOrProblem result = gridtotals_cover(&frame, zone_of(&district));
  CHECK(result.kind == gridtotals_CoverageOrProblem_ok && result.ok.spans.size == 2);
  gridtotals_Span whole = result.ok.spans.data[0], half = result.ok.spans.data[1];
  CHECK(whole.row == 0 && whole.column == 0 && whole.count == 1 && whole.fraction == 1);
  CHECK(half.row == 0 && half.column == 1 && half.count == 1 && half.fraction == 0.5);
  CHECK(result.ok.off_grid == 1.5);
  gridtotals_drop_Coverage(&result.ok);
}

static void test_summarize(void) {
  gridtotals_Grid noise = layer(NOISE);
  double percent = 50;
  gridtotals_SummaryOrProblem result =
    gridtotals_summarize(zone_of(&district), &noise, no_weights, (gridtotals_F64Slice){&percent, 1});
  CHECK(result.kind == gridtotals_SummaryOrProblem_ok && result.ok.statistics.is_some);
  CHECK(result.ok.areas.known == 2.5 && result.ok.areas.missing == 0.5);
  gridtotals_Statistics found = result.ok.statistics.value;
  CHECK(found.total == 150 && found.mean == 60 && found.percentiles.data[0] == 60);
  gridtotals_drop_Summary(&result.ok);
}

static void test_distribute(void) {
  gridtotals_Grid land = layer(LAND_USE);
  gridtotals_DistributionOrProblem result =
    gridtotals_distribute(zone_of(&district), 50, &land, (gridtotals_LandUseSlice){&houses, 1});
  CHECK(result.kind == gridtotals_DistributionOrProblem_ok);
  int64_t homes[2][2] = {{0}};
  for (size_t i = 0; i < result.ok.placements.size; i++) {
    gridtotals_Placement at = result.ok.placements.data[i];
    homes[at.row][at.column] += at.homes;
  }
  CHECK(homes[0][0] == 20 && homes[0][1] == 10 && homes[1][0] == 20 && homes[1][1] == 0);
  gridtotals_drop_Distribution(&result.ok);
}

static gridtotals_ExposureOrProblem count_by_band(gridtotals_PlacementSlice placements, gridtotals_F64Slice limits) {
  gridtotals_Grid noise = layer(NOISE);
  gridtotals_Frame one_cell = {.step_x = 2, .step_y = 2, .columns = 1, .rows = 1};
  return gridtotals_count_by_band(zone_of(&district), placements, &one_cell, &noise, limits, (gridtotals_F64Slice){0});
}

static void test_count_by_band(void) {
  const gridtotals_Placement placed[] = {{.homes = 6}, {.homes = 1}};
  double limit = 60;
  gridtotals_ExposureOrProblem result =
    count_by_band((gridtotals_PlacementSlice){placed, 1}, (gridtotals_F64Slice){&limit, 1});
  CHECK(result.kind == gridtotals_ExposureOrProblem_ok && result.ok.bands.size == 2);
  CHECK(result.ok.bands.data[0] == 2 && result.ok.bands.data[1] == 3 && result.ok.missing == 1);
  gridtotals_drop_Exposure(&result.ok);

  result = count_by_band((gridtotals_PlacementSlice){0}, (gridtotals_F64Slice){0});
  CHECK(result.kind == gridtotals_ExposureOrProblem_ok && result.ok.bands.size == 1 && !result.ok.statistics.is_some);
  gridtotals_drop_Exposure(&result.ok);

  result = count_by_band((gridtotals_PlacementSlice){placed, 2}, (gridtotals_F64Slice){0});
  CHECK(result.kind == gridtotals_ExposureOrProblem_failed);
  CHECK(result.failed.kind == gridtotals_Problem_bad_placement && result.failed.bad_placement == 1);
}

static void check_summary(gridtotals_Grid grid, double mean, double missing) {
  Rectangle all = around(grid.frame);
  gridtotals_Polygon shape = {.outer = ring_of(&all)};
  gridtotals_SummaryOrProblem result = gridtotals_summarize(zone_of(&shape), &grid, no_weights, (gridtotals_F64Slice){0});
  CHECK(result.kind == gridtotals_SummaryOrProblem_ok && result.ok.statistics.is_some);
  CHECK(result.ok.statistics.value.mean == mean && result.ok.areas.missing == missing);
  gridtotals_drop_Summary(&result.ok);
}

static void test_grids_made_in_one_step(void) {
  const gridtotals_Frame one_row = unit_frame(3, 1), two_rows = unit_frame(3, 2);
  float floats[] = {50, 60, -9999};
  gridtotals_Grid noise = gridtotals_float32_grid(&one_row, (gridtotals_F32Slice){floats, 3}, -9999);
  check_summary(noise, 55, 1);

  // The array isn't copied.
  floats[2] = 70;
  check_summary(noise, 60, 0);

  const uint8_t bytes[] = {0, 60, 255};
  check_summary(gridtotals_uint8_grid(&one_row, (gridtotals_Bytes){bytes, 3}, 255), 30, 1);
  check_summary(gridtotals_uint8_grid(&one_row, (gridtotals_Bytes){bytes, 3}, NAN), 105, 0);

  const int16_t shorts[] = {1, 2, 3, 10, 20, 30};
  check_summary(gridtotals_int16_grid(&two_rows, (gridtotals_I16Slice){shorts, 6}, NAN), 66 / 6, 0);
  gridtotals_Grid too_short = gridtotals_int16_grid(&two_rows, (gridtotals_I16Slice){shorts, 5}, NAN);
  gridtotals_SummaryOrProblem result =
    gridtotals_summarize(zone_of(&district), &too_short, no_weights, (gridtotals_F64Slice){0});
  CHECK(result.kind == gridtotals_SummaryOrProblem_failed && result.failed.kind == gridtotals_Problem_bad_layout);
}

// Jobs may have logged or stored these numbers.
_Static_assert(gridtotals_Problem_bad_frame == 0 && gridtotals_Problem_no_suitable_cell == 10
  && gridtotals_Problem_bad_limit == 12 && gridtotals_Problem_too_little_room == 13, "a new problem goes last");

static void check_refused(const gridtotals_Polygon *shape, gridtotals_Grid land, int kind, const char *words) {
  gridtotals_DistributionOrProblem result =
    gridtotals_distribute(zone_of(shape), 5, &land, (gridtotals_LandUseSlice){&houses, 1});
  CHECK(result.kind == gridtotals_DistributionOrProblem_failed && result.failed.kind == kind);

  char line[200];
  gridtotals_Text message = gridtotals_describe(&result.failed);
  snprintf(line, sizeof line, "%.*s", (int)message.size, message.data);
  CHECK(strstr(line, words));
  gridtotals_drop_Text(&message);
}

static void test_refusals(void) {
  check_refused(&district, (gridtotals_Grid){0}, gridtotals_Problem_bad_frame, "a frame needs");
  check_refused(&(gridtotals_Polygon){0}, layer(LAND_USE), gridtotals_Problem_no_suitable_cell, "no suitable cell");

  gridtotals_Grid no_array = layer(LAND_USE), no_stride = layer(LAND_USE);
  no_array.samples = (gridtotals_Samples){0};
  no_stride.column_stride = 0;
  check_refused(&district, no_array, gridtotals_Problem_bad_layout, "outside its array");
  check_refused(&district, no_stride, gridtotals_Problem_bad_layout, "stride is 0");

  gridtotals_Point broken[] = {{0, 0}, {1, 0}, {NAN, 1}};
  check_refused(&(gridtotals_Polygon){.outer = {broken, 3}}, layer(LAND_USE), gridtotals_Problem_bad_point,
    "point 2 of ring 0 of polygon 0");
}

static void *test_all(void *unused) {
  for (int i = 0; i < 200; i++) {
    test_cover();
    test_summarize();
    test_distribute();
    test_count_by_band();
    test_grids_made_in_one_step();
    test_refusals();
  }
  return unused;
}

int main(void) {
  pthread_t threads[4];
  for (size_t i = 0; i < COUNT(threads); i++) CHECK(pthread_create(&threads[i], NULL, test_all, NULL) == 0);
  for (size_t i = 0; i < COUNT(threads); i++) CHECK(pthread_join(threads[i], NULL) == 0);
}
