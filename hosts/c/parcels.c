// Tests that homes are spread quickly over very many land uses. A grid of parcel numbers, each with
// its own weight, is how a job gives weights cell by cell.
#include "time_limit.h"

int main(void) {
  enum { ACROSS = 1000, CELLS = ACROSS * ACROSS, PARCELS = 250000 };
  static int32_t codes[CELLS];
  static gridtotals_LandUse uses[PARCELS];
  for (int i = 0; i < CELLS; i++) codes[i] = i % PARCELS;
  for (int i = 0; i < PARCELS; i++) uses[i] = (gridtotals_LandUse){.code = i, .weight = i % 2};

  begin("250,000 parcels");
  gridtotals_Frame frame = unit_frame(ACROSS, ACROSS);
  gridtotals_Grid land = gridtotals_int32_grid(&frame, (gridtotals_I32Slice){codes, CELLS}, NAN);
  Rectangle all = around(frame);
  gridtotals_DistributionOrProblem spread = gridtotals_distribute(
    zone_of(&(gridtotals_Polygon){.outer = ring_of(&all)}), CELLS / 2, &land, (gridtotals_LandUseSlice){uses, PARCELS});

  CHECK(spread.kind == gridtotals_DistributionOrProblem_ok && spread.ok.placements.size == CELLS / 2);
  for (size_t i = 0; i < spread.ok.placements.size; i++) {
    CHECK(spread.ok.placements.data[i].column % 2 == 1 && spread.ok.placements.data[i].homes == 1);
  }
  gridtotals_drop_Distribution(&spread.ok);
}
