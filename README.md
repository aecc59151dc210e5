# gridtotals
A library for C that computes how much of each grid cell a zone covers, summarizes grids by zone, and spreads a district's homes over the cells where homes can stand. Coordinate conversion, files and drawing stay with the caller.

| Call | Gives |
|-|-|
| `gridtotals_cover` | Each cell's covered fraction, as spans along the rows |
| `gridtotals_summarize` | A zone's weighted total, mean, minimum, maximum and percentiles, and how much of it has no data |
| `gridtotals_distribute` | Whole homes for each suitable cell, or the problem `no_suitable_cell` |
| `gridtotals_describe` | A message for a problem |

## Using it
This builds the library and its header, which documents every type. Then it runs [a small mapping job](hosts/c/demo.c), which places three districts' homes and reports the noise at them.
```sh
stet release gridtotals.stet --lib c -o dist/c
cc -O2 -iquote dist/c hosts/c/demo.c dist/c/libgridtotals.a -pthread -lm -o dist/demo
dist/demo
```
A shorter caller, which compiles in the same way:
```c
#include <stdio.h>
#include "gridtotals.h"

int main(void) {
  float noise[2][2] = {{50, 60}, {70, -9999}};
  gridtotals_Grid grid = {
    .frame = {.origin = {0, 200}, .step_x = 100, .step_y = -100, .columns = 2, .rows = 2},
    .samples = {.kind = gridtotals_Samples_float32, .float32 = {&noise[0][0], 4}},
    .row_stride = 2, .column_stride = 1, .nodata = {true, -9999},
  };
  gridtotals_Point ring[] = {{0, 0}, {150, 0}, {150, 200}, {0, 200}};
  gridtotals_Polygon zone = {.outer = {ring, 4}};
  double percents[] = {90};

  gridtotals_SummaryOrProblem result = gridtotals_summarize(
    (gridtotals_PolygonSlice){&zone, 1}, &grid, (gridtotals_GridOrNone){0}, (gridtotals_F64Slice){percents, 1});
  if (result.kind == gridtotals_SummaryOrProblem_failed) return 1;

  if (result.ok.statistics.is_some) {
    gridtotals_Statistics found = result.ok.statistics.value;
    // Prints: mean 60, 90th percentile 70, 0.5 cells missing
    printf("mean %g, 90th percentile %g, %g cells missing\n",
      found.mean, found.percentiles.data[0], result.ok.areas.missing);
  }
  gridtotals_drop_Summary(&result.ok);
}
```
- **A zone** is a list of polygons, each with an outer ring and any holes. Rings may run either way, closed or open. Parts that overlap count once, and a hole only cuts its own polygon.
- **A grid** is read where it lies, as `double`, `float`, `int32_t`, `int16_t`, `uint16_t` or `uint8_t`. Its strides count items, not bytes, and may be negative. NaN and the grid's `nodata` are missing.
- **Areas** are in cells. Check `missing` and `off_grid`: statistics and homes only use the rest.
- **The mean is arithmetic.** For an energy average of decibels, pass a grid of energies.
- **Free each `ok` result** with its `gridtotals_drop_` function. A problem needs no freeing. Calls keep no state, so threads may make them at once.
- **Bad input gives a problem.** But running out of memory, or a `kind` that isn't one of the header's, aborts the process unless the call is inside `gridtotals_TRY`.

## What's proved
These hold for every call that returns. Where they speak of a zone's cells, they mean the ones that the coverage found. Finding those is only tested.
- A district's homes are whole numbers that add up exactly to its total.
- Every home is in one of the district's cells, whose land use isn't missing and is listed with a weight above 0.
- A district with no such cell never gets a distribution, and `no_suitable_cell` is never reported for one that has such a cell.
- The values that are gathered for a summary are exactly those of the zone's cells that have a value and a weight above 0. A cell with a missing value or weight adds to the missing area instead.
- Once the weights have been scaled to whole numbers, each percentile is the smallest value with the asked share of the weight at or below it, and each cell's homes are less than 1 from its exact share.

## What's only tested
- Covered fractions, against a separate slow version, on rings that cross, touch and overlap. They agree to 2·10⁻⁸ of a cell.
- Totals, means, minimums and maximums, the scaling of weights, and that the gathered values, the weights and the percentiles are handed on unchanged.
- That good input is accepted, that bad input is refused without a crash, and the calls from C. Indexes and integer overflow are checked at run time, where a bug would abort the call rather than give a wrong answer.

## Speed
[hosts/c/large.c](hosts/c/large.c) has 16 million cells, in 400 ragged districts of 4,000 points each. On one core, each of the three calls takes 2 to 6 seconds for all of them together. A summary with percentiles needs about 50 bytes for each cell of its zone.

Coverage takes time in proportion to a zone's points times the edges that one horizontal line meets. So one zone with 40,000 holes takes some 3 seconds by itself.
