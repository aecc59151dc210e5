// A small mapping job. It spreads each district's homes over the land, and then counts each
// district's own homes by noise band.
#include <inttypes.h>
#include <stdio.h>
#include "gridtotals.h"

#define COUNT(array) (sizeof(array) / sizeof *(array))

enum { ROWS = 4, COLUMNS = 6, NOISE_ROWS = 8, NOISE_COLUMNS = 12 };
enum { WATER = 0, HOUSES = 1, FLATS = 2, PARK = 3, UNSURVEYED = 255 };
#define NO_NOISE_DATA -9999.0f

// Hectare cells in Rijksdriehoek meters, with row 0 in the north.
static const gridtotals_Frame frame = {
  .origin = {155000, 463400}, .step_x = 100, .step_y = -100, .columns = COLUMNS, .rows = ROWS,
};

static const uint8_t land_use[ROWS][COLUMNS] = {
  {HOUSES, HOUSES, FLATS, FLATS, WATER, WATER},
  {HOUSES, PARK, FLATS, HOUSES, WATER, WATER},
  {HOUSES, HOUSES, HOUSES, UNSURVEYED, WATER, WATER},
  {PARK, HOUSES, HOUSES, HOUSES, HOUSES, WATER},
};

// The noise has its own frame, with cells of 50 m.
static const gridtotals_Frame noise_frame = {
  .origin = {155000, 463400}, .step_x = 50, .step_y = -50, .columns = NOISE_COLUMNS, .rows = NOISE_ROWS,
};

static const float noise[NOISE_ROWS][NOISE_COLUMNS] = {
  {47, 49, 51, 54, 59, 63, 68, 64, 60, 56, 52, 50},
  {47, 49, 51, 54, 59, 63, 68, 64, 60, 56, 52, 50},
  {46, 48, 50, 53, 58, 62, 69, 65, 61, 57, 51, 49},
  {46, 48, 50, 53, 58, 62, 69, 65, 61, 57, 51, 49},
  {NO_NOISE_DATA, NO_NOISE_DATA, 49, 52, 57, 61, 67, 69, 62, 58, 51, 49},
  {NO_NOISE_DATA, 47, 49, 52, 57, 61, 67, 69, 62, 58, 51, 49},
  {44, 46, 48, 51, 55, 60, 66, 71, 65, 59, 53, 51},
  {44, 46, 48, 51, 54, 60, 66, 71, 65, 59, 53, 51},
};

static const double limits[] = {55, 65};
static const char *const band_names[COUNT(limits) + 1] = {"below 55 dB", "from 55 to below 65 dB", "at 65 dB or more"};

static const gridtotals_LandUse uses[] = {
  {.code = HOUSES, .weight = 1},
  {.code = FLATS, .weight = 4, .ceiling = {true, 120}},
};

static const gridtotals_Point west[] = {{155000, 463000}, {155200, 463000}, {155300, 463400}, {155000, 463400}};
static const gridtotals_Point enclave[] = {{155020, 463320}, {155080, 463320}, {155080, 463380}, {155020, 463380}};
static const gridtotals_PointSlice west_holes[] = {{enclave, COUNT(enclave)}};
static const gridtotals_Point east[] = {
  {155200, 463000}, {155600, 463000}, {155600, 463100}, {155400, 463100}, {155400, 463400}, {155300, 463400},
};
static const gridtotals_Point lake[] = {{155400, 463100}, {155600, 463100}, {155600, 463400}, {155400, 463400}};

typedef struct {
  const char *name;
  int64_t homes;
  gridtotals_Polygon shape;
} District;

static const District districts[] = {
  {"Westerkwartier", 420, {.outer = {west, COUNT(west)}, .holes = {west_holes, COUNT(west_holes)}}},
  {"Oosthaven", 275, {.outer = {east, COUNT(east)}}},
  {"De Plas", 12, {.outer = {lake, COUNT(lake)}}},
};

static void report(const District *district, const gridtotals_Problem *problem) {
  gridtotals_Text message = gridtotals_describe(problem);
  printf("%s: %.*s\n", district->name, (int)message.size, message.data);
  gridtotals_drop_Text(&message);
}

// Adds the district's homes to a grid, and keeps its placements in `placed` for the caller to drop.
// Returns false if they couldn't be placed.
static bool place_homes(const District *district, int32_t homes[ROWS][COLUMNS], gridtotals_Distribution *placed) {
  gridtotals_Grid land = gridtotals_uint8_grid(&frame, (gridtotals_Bytes){&land_use[0][0], ROWS * COLUMNS}, UNSURVEYED);

  gridtotals_DistributionOrProblem result = gridtotals_distribute(
    (gridtotals_PolygonSlice){&district->shape, 1}, district->homes, &land,
    (gridtotals_LandUseSlice){uses, COUNT(uses)});
  if (result.kind == gridtotals_DistributionOrProblem_failed) {
    report(district, &result.failed);
    return false;
  }

  for (size_t i = 0; i < result.ok.placements.size; i++) {
    gridtotals_Placement at = result.ok.placements.data[i];
    homes[at.row][at.column] += (int32_t)at.homes;
  }
  printf("%s: %" PRId64 " homes on %.2f ha, and %.2f ha has no land use\n",
    district->name, district->homes, result.ok.suitable, result.ok.areas.missing);
  *placed = result.ok;
  return true;
}

static void print_noise(const District *district, const gridtotals_Distribution *placed) {
  gridtotals_Grid values = gridtotals_float32_grid(
    &noise_frame, (gridtotals_F32Slice){&noise[0][0], NOISE_ROWS * NOISE_COLUMNS}, NO_NOISE_DATA);
  const double percents[] = {50, 90};

  gridtotals_ExposureOrProblem result = gridtotals_count_by_band(
    (gridtotals_PolygonSlice){&district->shape, 1},
    (gridtotals_PlacementSlice){placed->placements.data, placed->placements.size}, &frame, &values,
    (gridtotals_F64Slice){limits, COUNT(limits)}, (gridtotals_F64Slice){percents, COUNT(percents)});
  if (result.kind == gridtotals_ExposureOrProblem_failed) {
    report(district, &result.failed);
    return;
  }

  printf("%s's homes:\n", district->name);
  for (size_t i = 0; i < result.ok.bands.size; i++) printf("%5" PRId64 " %s\n", result.ok.bands.data[i], band_names[i]);
  printf("%5" PRId64 " with no noise value\n", result.ok.missing);
  printf("%5" PRId64 " off the noise grid\n", result.ok.off_grid);
  if (result.ok.statistics.is_some) {
    gridtotals_HomeStatistics found = result.ok.statistics.value;
    printf("  half have at most %.0f dB and 90%% at most %.0f dB, and the energy mean is %.1f dB\n",
      found.percentiles.data[0], found.percentiles.data[1], found.energy_mean);
  }
  gridtotals_drop_Exposure(&result.ok);
}

int main(void) {
  gridtotals_Distribution placed[COUNT(districts)];
  bool is_placed[COUNT(districts)];
  int32_t homes[ROWS][COLUMNS] = {{0}};
  for (size_t i = 0; i < COUNT(districts); i++) is_placed[i] = place_homes(&districts[i], homes, &placed[i]);

  for (int row = 0; row < ROWS; row++) {
    for (int column = 0; column < COLUMNS; column++) printf("%5" PRId32, homes[row][column]);
    putchar('\n');
  }

  for (size_t i = 0; i < COUNT(districts); i++) {
    if (!is_placed[i]) continue;
    print_noise(&districts[i], &placed[i]);
    gridtotals_drop_Distribution(&placed[i]);
  }
}
