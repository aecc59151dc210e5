// Counts a city's homes by band, and prints the times: 40,000 hectares, with noise on 10 m cells.
#include "check.h"

// The noise is shifted by a few meters, so that none of its walls is a hectare's.
enum { HECTARES = 200, SIDE = 10 * HECTARES + 1, SHIFT_X = 3, SHIFT_Y = 4, POINTS_PER_BORDER = 1000 };
enum { WEST = 145000, NORTH = 473000, WIDTH = 100 * HECTARES };
static const double limits[] = {45, 50, 55, 60, 65, 70};
enum { BANDS = COUNT(limits) + 1, MISSING = BANDS };

static uint8_t land_use[HECTARES * HECTARES];
static float noise[SIDE * SIDE];

static const gridtotals_Frame land_frame = {{WEST, NORTH}, 100, -100, HECTARES, HECTARES};
static const gridtotals_Frame noise_frame = {{WEST - SHIFT_X, NORTH + SHIFT_Y}, 10, -10, SIDE, SIDE};

static double seconds_counting;

// How many meters of a hectare's side are in the nth of the 11 noise cells along it.
static int overlap(int nth, int shift) { return nth == 0 ? 10 - shift : nth == 10 ? shift : 10; }

// Works out the shares of homes that are spread over whole hectares.
static void check_shares(const gridtotals_Distribution *placed, const gridtotals_Exposure *found) {
  double shares[BANDS + 1] = {0};
  for (size_t i = 0; i < placed->placements.size; i++) {
    gridtotals_Placement at = placed->placements.data[i];
    for (int j = 0; j < 11 * 11; j++) {
      float value = noise[(10 * at.row + j / 11) * SIDE + 10 * at.column + j % 11];
      int band = 0;
      while (band < BANDS - 1 && limits[band] <= value) band++;
      shares[isnan(value) ? MISSING : band] += at.homes * overlap(j / 11, SHIFT_Y) * overlap(j % 11, SHIFT_X) / 1e4;
    }
  }

  for (int band = 0; band < BANDS; band++) CHECK(fabs(found->bands.data[band] - shares[band]) < 1);
  CHECK(fabs(found->missing - shares[MISSING]) < 1);
}

static void run_district(const gridtotals_Polygon *shape, int64_t homes, bool has_whole_cells) {
  const double percents[] = {5, 50, 95};
  const gridtotals_LandUse houses = {.code = 0, .weight = 1};
  gridtotals_Grid land_grid = gridtotals_uint8_grid(&land_frame, (gridtotals_Bytes){land_use, COUNT(land_use)}, NAN);
  gridtotals_Grid noise_grid = gridtotals_float32_grid(&noise_frame, (gridtotals_F32Slice){noise, COUNT(noise)}, NAN);
  gridtotals_DistributionOrProblem placed =
    gridtotals_distribute(zone_of(shape), homes, &land_grid, (gridtotals_LandUseSlice){&houses, 1});
  CHECK(placed.kind == gridtotals_DistributionOrProblem_ok);

  double start = now();
  gridtotals_ExposureOrProblem found = gridtotals_count_by_band(
    zone_of(shape), (gridtotals_PlacementSlice){placed.ok.placements.data, placed.ok.placements.size},
    &land_frame, &noise_grid, (gridtotals_F64Slice){limits, COUNT(limits)}, (gridtotals_F64Slice){percents, 3});
  seconds_counting += now() - start;

  CHECK(found.kind == gridtotals_ExposureOrProblem_ok && found.ok.bands.size == BANDS && found.ok.off_grid == 0);
  for (int band = 0; band < BANDS; band++) homes -= found.ok.bands.data[band];
  CHECK(homes == found.ok.missing);
  if (has_whole_cells) check_shares(&placed.ok, &found.ok);

  // These are the means of noise that's spread evenly from 40 to 75.
  gridtotals_HomeStatistics stats = found.ok.statistics.value;
  CHECK(found.ok.statistics.is_some && fabs(stats.mean - 57.5) < 0.3 && fabs(stats.energy_mean - 65.94) < 0.3);

  gridtotals_drop_Exposure(&found.ok);
  gridtotals_drop_Distribution(&placed.ok);
}

// The limit leaves room for a slow machine.
static void finish(const char *name) {
  printf("%s: count_by_band %.2f s\n", name, seconds_counting);
  CHECK(seconds_counting < 30);
  seconds_counting = 0;
}

// Makes a square mesh wavy, in a way that the districts on both sides agree on.
static gridtotals_Point wavy(int x, int y) {
  double scale = WIDTH / (10 * POINTS_PER_BORDER);
  return (gridtotals_Point){WEST + x * scale + 30 * sin(y / 17.0), NORTH - y * scale + 30 * sin(x / 19.0)};
}

int main(void) {
  for (size_t i = 0; i < COUNT(noise); i++) noise[i] = hash(2, i) < 0.05 ? NAN : (float)(40 + 35 * hash(3, i));

  enum { N = POINTS_PER_BORDER };
  static gridtotals_Point ring[4 * N];
  for (int district = 0; district < 100; district++) {
    int x = district % 10 * N, y = district / 10 * N;
    for (int i = 0; i < N; i++) {
      ring[i] = wavy(x + i, y);
      ring[N + i] = wavy(x + N, y + i);
      ring[2 * N + i] = wavy(x + N - i, y + N);
      ring[3 * N + i] = wavy(x, y + N - i);
    }
    run_district(&(gridtotals_Polygon){.outer = {ring, 4 * N}}, 4000 + 7 * district, false);
  }
  finish("100 districts of 4,000 points");

  Rectangle all = around(land_frame);
  run_district(&(gridtotals_Polygon){.outer = ring_of(&all)}, 450001, true);
  finish("the city as one district");
}
