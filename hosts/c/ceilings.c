// Distributes homes under ceilings: on three cells, and on a million with thousands of land uses.
#include "check.h"

enum { SIDE = 1000, CELLS = SIDE * SIDE, USES = 5000 };

static int32_t codes[CELLS];
static gridtotals_LandUse uses[USES];

static gridtotals_LandUse limited(int32_t code, double weight, int64_t ceiling) {
  return (gridtotals_LandUse){.code = code, .weight = weight, .ceiling = {true, ceiling}};
}

static gridtotals_DistributionOrProblem distribute(int64_t homes, int columns, int rows, size_t use_count) {
  gridtotals_Frame frame = unit_frame(columns, rows);
  gridtotals_Grid land = gridtotals_int32_grid(&frame, (gridtotals_I32Slice){codes, CELLS}, NAN);
  Rectangle all = around(frame);
  gridtotals_Polygon shape = {.outer = ring_of(&all)};
  return gridtotals_distribute(zone_of(&shape), homes, &land, (gridtotals_LandUseSlice){uses, use_count});
}

static void test_refusals(void) {
  uses[0] = limited(0, 1, 50);
  gridtotals_DistributionOrProblem result = distribute(151, 3, 1, 1);
  CHECK(result.kind == gridtotals_DistributionOrProblem_failed);
  CHECK(result.failed.kind == gridtotals_Problem_too_little_room && result.failed.too_little_room == 150);

  uses[1] = limited(1, 0, 0);
  result = distribute(1, 3, 1, 2);
  CHECK(result.kind == gridtotals_DistributionOrProblem_failed);
  CHECK(result.failed.kind == gridtotals_Problem_bad_land_use && result.failed.bad_land_use == 1);
}

// Finds the homes for each unit of weight by bisection, since a long double holds any of them.
static long double homes_per_weight(int64_t homes) {
  static int64_t counts[USES];
  for (int i = 0; i < USES; i++) counts[i] = 0;
  for (int i = 0; i < CELLS; i++) counts[codes[i]]++;

  long double low = 1e-400L, high = 1e400L;
  for (int step = 0; step < 100; step++) {
    long double middle = sqrtl(low * high), held = 0;
    for (int i = 0; i < USES; i++) held += counts[i] * fminl(middle * uses[i].weight, uses[i].ceiling.value);
    if (held < homes) low = middle; else high = middle;
  }
  return high;
}

static void run_million(const char *name, int64_t homes) {
  double start = now();
  gridtotals_DistributionOrProblem result = distribute(homes, SIDE, SIDE, USES);
  printf("%s: %.2f s\n", name, now() - start);
  CHECK(result.kind == gridtotals_DistributionOrProblem_ok);

  long double level = homes_per_weight(homes);
  for (size_t i = 0; i < result.ok.placements.size; i++) {
    gridtotals_Placement at = result.ok.placements.data[i];
    gridtotals_LandUse use = uses[codes[at.row * SIDE + at.column]];
    CHECK(at.homes <= use.ceiling.value);
    CHECK(fabsl(at.homes - fminl(level * use.weight, use.ceiling.value)) < 1);
    homes -= at.homes;
  }
  CHECK(homes == 0);
  gridtotals_drop_Distribution(&result.ok);
}

static void test_nearly_full(void) {
  int64_t room = 0;
  for (int i = 0; i < USES; i++) uses[i] = limited(i, 0.1 + 9 * hash(1, i), 1 + (int64_t)(300 * hash(2, i)));
  for (int i = 0; i < CELLS; i++) {
    codes[i] = (int32_t)(USES * hash(3, i));
    room += uses[codes[i]].ceiling.value;
  }
  run_million("a million cells that are half full", room / 2);
  run_million("a million cells that are nearly full", room - 1000);
}

// This takes about as many rounds as any input can. Each fills just a few cells, since the weights
// fall through a double's whole range and the rooms are a good part of the homes that are left.
static void test_many_rounds(void) {
  int64_t homes = 20;
  uses[0] = limited(0, 1e-320, 1);
  for (int i = 0; i < CELLS; i++) codes[i] = i < USES ? i : 0;
  for (int i = 1; i < USES; i++) {
    uses[i] = limited(i, exp2(0.4 * i - 1030), 1 + homes / 250);
    homes += uses[i].ceiling.value;
  }
  run_million("a million cells with weights from 1e-320 to 1e292", homes);
}

int main(void) {
  test_refusals();
  test_nearly_full();
  test_many_rounds();
}
