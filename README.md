# gridtotals
A library for C that computes how much of each grid cell a zone covers, summarizes grids by zone, spreads a district's homes over the cells where homes can stand, and counts those homes by noise band. Coordinate conversion, files and drawing stay with the caller.

| Call | Gives |
|-|-|
| `gridtotals_cover` | Each cell's covered fraction, as spans along the rows |
| `gridtotals_summarize` | A zone's weighted total, mean, minimum, maximum and percentiles, and how much of it has no data |
| `gridtotals_distribute` | Whole homes for each suitable cell, within any ceilings, or the problem `no_suitable_cell` or `too_little_room` |
| `gridtotals_count_by_band` | A district's placed homes in each band of values, on a missing value and off the grid, with their mean, energy mean, minimum, maximum and percentiles |
| `gridtotals_float32_grid` and others | A grid, from its frame, its array and its mark for no data |
| `gridtotals_describe` | A message for a problem |

## Using it
This builds the library and its header, which documents every type. Then it runs [a small mapping job](hosts/c/demo.c), which places three districts' homes and counts each one's own homes by band, from a finer noise grid.
```sh
stet release gridtotals.stet --lib c -o dist/c
cc -O2 -Wall -iquote dist/c hosts/c/demo.c dist/c/libgridtotals.a -pthread -lm -o dist/demo
dist/demo
```
A shorter caller, which compiles in the same way:
```c
#include <stdio.h>
#include "gridtotals.h"

int main(void) {
  float noise[2][2] = {{50, 60}, {70, -9999}};
  gridtotals_Frame frame = {.origin = {0, 200}, .step_x = 100, .step_y = -100, .columns = 2, .rows = 2};
  gridtotals_Grid grid = gridtotals_float32_grid(&frame, (gridtotals_F32Slice){&noise[0][0], 4}, -9999);
  gridtotals_Point ring[] = {{0, 0}, {150, 0}, {150, 200}, {0, 200}};
  gridtotals_Polygon zone = {.outer = {ring, 4}};
  double percents[] = {90};

  gridtotals_SummaryOrProblem result = gridtotals_summarize(
    (gridtotals_PolygonSlice){&zone, 1}, &grid, (gridtotals_GridOrNone){0}, (gridtotals_F64Slice){percents, 1});
  if (result.kind == gridtotals_SummaryOrProblem_failed) return 1;

  if (result.ok.statistics.is_some) {
    gridtotals_Statistics found = result.ok.statistics.value;
    // Prints: mean 60, 90th percentile 70, 0.5 cells missing
    printf("mean %g, 90th percentile %g, %g cells missing\n",
      found.mean, found.percentiles.data[0], result.ok.areas.missing);
  }
  gridtotals_drop_Summary(&result.ok);
}
```
- **A zone** is a list of polygons, each with an outer ring and any holes. Rings may run either way, closed or open. Parts that overlap count once, and a hole only cuts its own polygon.
- **A grid** is read where it lies, so keep its array for as long as you use it. NaN and the grid's mark for no data are missing. Make one with the call for its array's type, which reads the array row by row. The mark is a plain number, and `NAN` means that there's none. An array of another type draws a warning. Compile with `-Wall`, or gcc leaves out that warning for a type that only differs in its sign.

  | Array of | Call | Pass the array and its number of items as |
  |-|-|-|
  | `double` | `gridtotals_float64_grid` | `gridtotals_F64Slice` |
  | `float` | `gridtotals_float32_grid` | `gridtotals_F32Slice` |
  | `int32_t` | `gridtotals_int32_grid` | `gridtotals_I32Slice` |
  | `int16_t` | `gridtotals_int16_grid` | `gridtotals_I16Slice` |
  | `uint16_t` | `gridtotals_uint16_grid` | `gridtotals_U16Slice` |
  | `uint8_t` | `gridtotals_uint8_grid` | `gridtotals_Bytes` |
- **For another layout,** set the grid's `first`, `row_stride` and `column_stride` afterwards. They count items, not bytes, and a stride may be negative. A layout in which two cells would read the same item is refused.
- **Take care if you fill in a grid by hand.** Two slips compile silently, and give wrong answers. A mark has to be switched on, as in `.nodata = {true, -9999}`: with `{-9999}` or just `.nodata.value`, cells of -9999 count as values. And the samples need their `.kind`, or they're read as doubles, even past the array's end.
- **Areas** are in cells. Check `missing` and `off_grid`: statistics and homes only use the rest.
- **A land use may have a ceiling,** the most homes on one whole cell, as in `{.code = FLATS, .weight = 4, .ceiling = {true, 120}}`. A cell's room is that times its covered fraction, rounded to the nearest, and the homes that it can't hold go to the district's other cells. If they don't all fit, `too_little_room` gives the district's room. An initializer that leaves `ceiling` out sets none, but zero a `gridtotals_LandUse` that you fill field by field.
- **For the noise at homes, use `count_by_band`.** Pass it the district's placements and the frame that they're on. The values may have any frame in the same coordinates. Don't pass placed homes to `summarize` as weights, which applies a border cell's fraction a second time.
- **The mean is arithmetic.** `count_by_band` also gives the energy mean. For one from `summarize`, pass a grid of energies.
- **Free each `ok` result** with its `gridtotals_drop_` function. A problem needs no freeing. Calls keep no state, so threads may make them at once.
- **Bad input gives a problem.** But running out of memory, or a `kind` that isn't one of the header's, aborts the process unless the call is inside `gridtotals_TRY`.

## What's proved
These hold for every input, and are about what the calls return. They share two gaps:
- **The geometry is only tested.** A zone's cells and fractions here are the ones that `cover` gives, rounded to billionths. It isn't proved that they match the polygons.
- **A percentile's weights are rounded first.** Percentiles here go by the weights after they're scaled to whole numbers, and that scaling is only tested. It's good to 10⁻¹⁵ of the largest weight.

**Coverage**
- Spans are inside the frame and in order, and never give a cell twice. Each fraction is above 0 and at most 1.

**Summaries**
- A cell whose value or weight is missing adds to the missing area, and every other cell to the known area.
- The statistics are made from exactly the cells that have a value and a weight above 0. They're absent only if there's no such cell. Adding up the weight, the total and the mean is only tested.
- The minimum and the maximum are the least and the greatest of those cells' values.
- Each percentile is the smallest of those values that has the asked share of the weight at or below it. The percentage is first rounded to six decimal places, and a share that's short by at most 10⁻¹² counts as reached. Percentiles come in the order asked.

**Homes**

A suitable cell is one of the district's cells whose land use isn't missing, and is listed with a weight above 0. Its share goes by that weight, exactly as it was given, times its fraction. Reading a `double`'s bits as an exact number is only tested.
- A district's homes are whole numbers that add up exactly to its total.
- Every home is on a suitable cell, so none is on a code that's listed with a weight of 0. No cell is listed twice.
- Without ceilings, each suitable cell's homes are less than 1 from its share, so a share that's a whole number is met exactly. That holds for any weights, and any number of homes.
- If the input is good, `no_suitable_cell` is reported exactly when the district has no suitable cell.
- The known, missing and suitable areas are the sums of the fractions of those kinds of cell. A `no_suitable_cell` gives the known and missing areas in the same way.

**Ceilings**
- No cell gets more homes from one district than its room, or than its ceiling.
- If no cell's share is above its room, the district isn't refused for room, and its placements are the same as without ceilings.
- Otherwise, each cell whose share is above its room gets exactly its room, and the other homes are shared again, until no share is above its room. Every other cell's homes are less than 1 from its last share.
- If the input is good and doesn't overflow, `too_little_room` is reported exactly when there are suitable cells and their rooms add up to less than the homes. It gives that sum.

**Homes by band**
- The counts for the bands, missing and off the grid are whole numbers that add up exactly to the homes given.
- Placements that `distribute` made are never refused as bad for the same district and frame.

The call first works out how many homes stand in each of the values' cells, and whether it gets that right is only tested. The next three rules start from those numbers.
- Each count is less than 1 from its share, so a band in which no home stands gets none. Which counts are rounded up is only tested.
- A value's band is one whose lower limit it reaches, and whose upper limit it doesn't. For a `float` grid, the limits are first rounded to floats. A missing value adds to no band's share.
- The statistics are made from exactly the homes that have a value, and are absent only if there are none. The minimum, the maximum and the percentiles are as in a summary. It's only tested that the statistics weigh the homes as the counts do, and that both means are worked out correctly.

**Refusals and crashes**
- Bad input is refused, and the problem is one that the input really has, at the point, cell or index that it names.
- No accepted grid reads one item for two of its cells. A layout is refused only for that, or for a cell outside the array.
- Good input is accepted, unless it gets `no_suitable_cell`, `too_little_room` or `overflow`.
- `distribute` gives `overflow` exactly when a cell's weight times 10⁹ is too large for a `double`. `summarize` gives it exactly when its weight or its total, times 10⁹, is too large, though adding those up is only tested.
- `count_by_band` gives `overflow` if the homes add up beyond 2⁶³ − 1. That it doesn't give it for ordinary input is only tested.
- No call panics. So no index is outside its array, no integer overflows and nothing is divided by an integer 0.
- `cover`, `summarize`, `distribute` and `count_by_band` always end.

The proofs take Stet's own library as given. They say nothing of how long a call takes, of running out of memory, or of a pointer, a size or a `kind` that C gets wrong.

## What's only tested
- Covered fractions and the area off the grid, against a separate slow version. Fractions agree to 2·10⁻⁸ of a cell. That's tried on rings that cross, touch, overlap and are nearly level, and on frames in the Dutch grid, UTM and degrees, with rows and columns that run either way and edges that are hundreds of cells long. So it's only tested that holes don't count, that ground in several parts counts once, and that a cell that's just touched isn't in the zone.
- The arithmetic of weights, totals and means, for numbers and products from 10⁻²⁹⁰ to 10²⁹⁰, and turning billionths into cells.
- That a percentile's scaling keeps each weight's ratio to the largest, to within 10⁻¹⁵, and that the weights' unit doesn't change a percentile.
- That the roundings of homes are spread over the map. With ceilings, that's against an exact model.
- That weights such as 0.1 and 0.3 place homes as 1 and 3 do, also under a ceiling that a share just reaches.
- Where homes stand among the values' cells, against the same slow version, on frames that are finer, coarser, shifted and reversed. So it's only tested that holes and touched cells get no homes.
- The largest remainders and their ties, both means, and that the placements' order doesn't matter, against an exact model. Also that the energy mean is a number from the minimum to the maximum.
- The messages, and the calls from C, also from several threads at once. That includes the calls that make a grid, and the compiler's warning for an array of another type.

## Speed
[hosts/c/large.c](hosts/c/large.c) has 16 million cells, in 400 ragged districts of 4,000 points each. On one core, each of `cover`, `summarize` and `distribute` takes at most a second or two for all of them together. A summary with percentiles needs about 50 bytes for each cell of its zone.

[hosts/c/ceilings.c](hosts/c/ceilings.c) has one district of a million cells, and 5,000 land uses with ceilings. `distribute` takes about 0.2 seconds, or 1.5 if the weights are chosen to need hundreds of rounds, by spanning a `double`'s whole range. With or without ceilings, weights that are more than about a million times apart need longer numbers, and take two to four times as long as others.

[hosts/c/city.c](hosts/c/city.c) has 40,000 hectares in 100 districts, with noise on 10 m cells. `count_by_band` takes about 2 seconds for all of them. Its work goes by the district's borders and the cells on which homes stand, and not by the size of either grid. It needs about 100 bytes for each of the values' cells that has homes, and 200 for each placement.

Coverage takes time in proportion to a zone's points and the places where its edges cross, at several million crossings a second. So one zone with 40,000 holes, or 100,000 buildings, takes half a second, and 400 long ditches that cross 400 others take 0.3. Parts and holes are merged a few at a time, which skips most crossings where they overlap widely. [hosts/c/buffers.c](hosts/c/buffers.c) has 4,000 buffers around addresses, which take 0.1 seconds, and [hosts/c/ditches.c](hosts/c/ditches.c) a district with its own 1,200 ditches, which takes 0.2.

Long, thin parts still cost their crossings, even if the outline is simple. So that district takes 9 seconds with 8,000 ditches, and 4 if its 1,200 are both cut out as holes and put back as parts. Each point also costs a little for each edge that one horizontal line meets, so an east-west border that zigzags through 100,000 points takes 0.6 seconds.
