// A small mapping job. It spreads each district's homes over the land, and then reports the noise
// that those homes are exposed to.
#include <inttypes.h>
#include <stdio.h>
#include "gridtotals.h"

#define COUNT(array) (sizeof(array) / sizeof *(array))

enum { ROWS = 4, COLUMNS = 6 };
enum { WATER = 0, HOUSES = 1, FLATS = 2, PARK = 3, UNSURVEYED = 255 };
#define NO_NOISE_DATA -9999.0f

// Hectare cells in Rijksdriehoek meters, with row 0 in the north.
static const gridtotals_Frame frame = {
  .origin = {155000, 463400}, .step_x = 100, .step_y = -100, .columns = COLUMNS, .rows = ROWS,
};

static const uint8_t land_use[ROWS][COLUMNS] = {
  {HOUSES, HOUSES, FLATS, FLATS, WATER, WATER},
  {HOUSES, PARK, FLATS, HOUSES, WATER, WATER},
  {HOUSES, HOUSES, HOUSES, UNSURVEYED, WATER, WATER},
  {PARK, HOUSES, HOUSES, HOUSES, HOUSES, WATER},
};

static const float noise[ROWS][COLUMNS] = {
  {48, 52, 61, 66, 58, 51},
  {47, 51, 60, 67, 59, 50},
  {NO_NOISE_DATA, 50, 59, 68, 60, 50},
  {45, 49, 58, 69, 61, 52},
};

static const gridtotals_LandUse uses[] = {{.code = HOUSES, .weight = 1}, {.code = FLATS, .weight = 4}};

static const gridtotals_Point west[] = {{155000, 463000}, {155200, 463000}, {155300, 463400}, {155000, 463400}};
static const gridtotals_Point enclave[] = {{155020, 463320}, {155080, 463320}, {155080, 463380}, {155020, 463380}};
static const gridtotals_PointSlice west_holes[] = {{enclave, COUNT(enclave)}};
static const gridtotals_Point east[] = {
  {155200, 463000}, {155600, 463000}, {155600, 463100}, {155400, 463100}, {155400, 463400}, {155300, 463400},
};
static const gridtotals_Point lake[] = {{155400, 463100}, {155600, 463100}, {155600, 463400}, {155400, 463400}};

typedef struct {
  const char *name;
  int64_t homes;
  gridtotals_Polygon shape;
} District;

static const District districts[] = {
  {"Westerkwartier", 420, {.outer = {west, COUNT(west)}, .holes = {west_holes, COUNT(west_holes)}}},
  {"Oosthaven", 275, {.outer = {east, COUNT(east)}}},
  {"De Plas", 12, {.outer = {lake, COUNT(lake)}}},
};

static gridtotals_Grid row_by_row(gridtotals_Samples samples, gridtotals_F64OrNone nodata) {
  return (gridtotals_Grid){
    .frame = frame, .samples = samples, .row_stride = COLUMNS, .column_stride = 1, .nodata = nodata,
  };
}

static void report(const District *district, const gridtotals_Problem *problem) {
  gridtotals_Text message = gridtotals_describe(problem);
  printf("%s: %.*s\n", district->name, (int)message.size, message.data);
  gridtotals_drop_Text(&message);
}

// Adds the district's homes to a grid. Returns false if they couldn't be placed.
static bool place_homes(const District *district, int32_t homes[ROWS][COLUMNS]) {
  gridtotals_Grid land = row_by_row(
    (gridtotals_Samples){.kind = gridtotals_Samples_uint8, .uint8 = {&land_use[0][0], ROWS * COLUMNS}},
    (gridtotals_F64OrNone){true, UNSURVEYED});

  gridtotals_DistributionOrProblem result = gridtotals_distribute(
    (gridtotals_PolygonSlice){&district->shape, 1}, district->homes, &land,
    (gridtotals_LandUseSlice){uses, COUNT(uses)});
  if (result.kind == gridtotals_DistributionOrProblem_failed) {
    report(district, &result.failed);
    return false;
  }

  for (size_t i = 0; i < result.ok.placements.size; i++) {
    gridtotals_Placement at = result.ok.placements.data[i];
    homes[at.row][at.column] += (int32_t)at.homes;
  }
  printf("%s: %" PRId64 " homes on %.2f ha, and %.2f ha has no land use\n",
    district->name, district->homes, result.ok.suitable, result.ok.areas.missing);
  gridtotals_drop_Distribution(&result.ok);
  return true;
}

static void print_noise(const District *district, int32_t homes[ROWS][COLUMNS]) {
  gridtotals_Grid values = row_by_row(
    (gridtotals_Samples){.kind = gridtotals_Samples_float32, .float32 = {&noise[0][0], ROWS * COLUMNS}},
    (gridtotals_F64OrNone){true, NO_NOISE_DATA});
  gridtotals_Grid weights = row_by_row(
    (gridtotals_Samples){.kind = gridtotals_Samples_int32, .int32 = {&homes[0][0], ROWS * COLUMNS}},
    (gridtotals_F64OrNone){0});
  const double percents[] = {50, 90};

  gridtotals_SummaryOrProblem result = gridtotals_summarize(
    (gridtotals_PolygonSlice){&district->shape, 1}, &values, (gridtotals_GridOrNone){true, weights},
    (gridtotals_F64Slice){percents, COUNT(percents)});
  if (result.kind == gridtotals_SummaryOrProblem_failed) {
    report(district, &result.failed);
    return;
  }

  if (result.ok.statistics.is_some) {
    const double *found = result.ok.statistics.value.percentiles.data;
    printf("%s: half of the homes have at most %.0f dB and 90%% at most %.0f dB, and %.2f ha has no noise value\n",
      district->name, found[0], found[1], result.ok.areas.missing);
  } else {
    printf("%s: no home has a noise value\n", district->name);
  }
  gridtotals_drop_Summary(&result.ok);
}

int main(void) {
  int32_t homes[ROWS][COLUMNS] = {{0}};
  bool is_placed[COUNT(districts)];
  for (size_t i = 0; i < COUNT(districts); i++) is_placed[i] = place_homes(&districts[i], homes);

  for (int row = 0; row < ROWS; row++) {
    for (int column = 0; column < COLUMNS; column++) printf("%5" PRId32, homes[row][column]);
    putchar('\n');
  }

  for (size_t i = 0; i < COUNT(districts); i++) {
    if (is_placed[i]) print_noise(&districts[i], homes);
  }
}
