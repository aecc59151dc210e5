// Makes a grid with the call MAKE, from an array of ITEM in a SLICE. test/hosts.sh tries each call
// with each type of array. With any type but its own, this mustn't compile without a warning.
#include "check.h"

static void check_total(double mark, double total, double missing) {
  static const ITEM items[] = {0, 2, 3, 10, 99, 30};
  const gridtotals_Frame frame = unit_frame(3, 2);
  gridtotals_Grid grid = MAKE(&frame, (SLICE){items, COUNT(items)}, mark);

  // The last column is left out, so that the total shows the order of the items.
  Rectangle two_columns = rectangle(0, 0, 2, 2);
  gridtotals_SummaryOrProblem result = gridtotals_summarize(
    zone_of(&(gridtotals_Polygon){.outer = ring_of(&two_columns)}), &grid, no_weights, (gridtotals_F64Slice){0});
  CHECK(result.kind == gridtotals_SummaryOrProblem_ok && result.ok.statistics.is_some);
  CHECK(result.ok.statistics.value.total == total && result.ok.areas.missing == missing);
  gridtotals_drop_Summary(&result.ok);
}

int main(void) {
  check_total(99, 12, 1);
  check_total(0, 111, 1);
  check_total(NAN, 111, 0);
}
