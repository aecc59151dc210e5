# gridtotals
Planners often know how many homes a district has, but know land use and noise cell by cell, as on a map of hectares. This library for C joins the two. It spreads a district's homes over the cells where homes can stand, and counts them by noise band. It can also summarize any such values within a district. Converting coordinates, reading files and drawing maps stay with your program.

It works with three things, all in the same map coordinates:
- A **frame** says where a rectangle of equal cells lies on the map. It has an origin, a step along x and along y, and a number of columns and rows. If row 0 is the northernmost, the step along y is negative.
- A **grid** is a frame together with your array, which has a value for each cell. A value is *missing* if it's NaN, or equals the grid's mark for no data.
- A **zone** is a piece of ground, such as a district. It's a list of polygons, each with an outer ring of points and any holes. Rings may run either way, closed or open. Polygons that overlap count once, and a hole only cuts its own polygon.

A cell counts for the *fraction* of it that the zone covers, and areas are given in cells.

## Spreading homes and counting them by noise band
This program has a district of three hectares, with houses, flats and houses. It spreads 120 homes over them, and then counts those homes on a finer grid of noise.
```c
#include <inttypes.h>
#include <math.h>
#include <stdio.h>
#include "gridtotals.h"

enum { HOUSES = 1, FLATS = 2 };

static int report(const gridtotals_Problem *problem) {
  gridtotals_Text message = gridtotals_describe(problem);
  fprintf(stderr, "%.*s\n", (int)message.size, message.data);
  gridtotals_drop_Text(&message);
  return 1;
}

int main(void) {
  gridtotals_Point ring[] = {{0, 0}, {300, 0}, {300, 100}, {0, 100}};
  gridtotals_Polygon polygon = {.outer = {ring, 4}};
  gridtotals_PolygonSlice district = {&polygon, 1};

  // Spread the homes. A mark of NAN says that the grid has no mark for no data.
  uint8_t codes[] = {HOUSES, FLATS, HOUSES};
  gridtotals_Frame frame = {.origin = {0, 100}, .step_x = 100, .step_y = -100, .columns = 3, .rows = 1};
  gridtotals_Grid land = gridtotals_uint8_grid(&frame, (gridtotals_Bytes){codes, 3}, NAN);
  gridtotals_LandUse uses[] = {
    {.code = HOUSES, .weight = 1},
    {.code = FLATS, .weight = 4, .ceiling = {true, 50}},
  };

  gridtotals_DistributionOrProblem spread =
    gridtotals_distribute(district, 120, &land, (gridtotals_LandUseSlice){uses, 2});
  if (spread.kind == gridtotals_DistributionOrProblem_failed) return report(&spread.failed);

  gridtotals_PlacementSlice placements = {spread.ok.placements.data, spread.ok.placements.size};
  for (size_t i = 0; i < placements.size; i++) {
    printf("column %" PRId64 ": %" PRId64 " homes\n", placements.data[i].column, placements.data[i].homes);
  }

  // Count them in the three bands that two limits make, and ask for the median.
  float decibels[] = {50, 54, 56, 64, 66, NAN};
  gridtotals_Frame finer = {.origin = {0, 100}, .step_x = 50, .step_y = -100, .columns = 6, .rows = 1};
  gridtotals_Grid noise = gridtotals_float32_grid(&finer, (gridtotals_F32Slice){decibels, 6}, NAN);
  double limits[] = {55, 65}, percents[] = {50};

  gridtotals_ExposureOrProblem counted = gridtotals_count_by_band(
    district, placements, &frame, &noise, (gridtotals_F64Slice){limits, 2}, (gridtotals_F64Slice){percents, 1});
  gridtotals_drop_Distribution(&spread.ok);
  if (counted.kind == gridtotals_ExposureOrProblem_failed) return report(&counted.failed);

  const char *names[] = {"below 55 dB", "55 to below 65 dB", "65 dB or more"};
  for (int i = 0; i < 3; i++) printf("%s: %" PRId64 " homes\n", names[i], counted.ok.bands.data[i]);
  printf("missing: %" PRId64 ", off the grid: %" PRId64 "\n", counted.ok.missing, counted.ok.off_grid);
  if (counted.ok.statistics.is_some) {
    gridtotals_HomeStatistics found = counted.ok.statistics.value;
    printf("mean %.4f, energy mean %.4f, median %g\n", found.mean, found.energy_mean, found.percentiles.data[0]);
  }
  gridtotals_drop_Exposure(&counted.ok);
}
```
Save it as homes.c in this folder, and run these commands. The first builds the library and its header, dist/c/gridtotals.h, which documents every type.
```sh
stet release gridtotals.stet --lib c -o dist/c
cc -O2 -Wall -iquote dist/c homes.c dist/c/libgridtotals.a -pthread -lm -o dist/homes
dist/homes
```
The program prints:
```text
column 0: 35 homes
column 2: 35 homes
column 1: 50 homes
below 55 dB: 35 homes
55 to below 65 dB: 50 homes
65 dB or more: 18 homes
missing: 17, off the grid: 0
mean 58.2927, energy mean 61.6119, median 56
```
**`distribute` spreads the homes.** A cell is *suitable* if its land use is listed with a weight above 0, and its *share* of the homes goes by that weight times its fraction. So the flats would get 80 homes. But they have a *ceiling*, which is the most homes on one whole cell. A cell's *room* is its ceiling times its fraction, rounded to the nearest, and the homes that it can't hold go to the other cells. The result is a *placement* for each cell that gets homes, in no useful order. A district that can't take its homes gets the problem `no_suitable_cell` or `too_little_room`.

**`count_by_band` counts them.** It spreads each placement's homes evenly over the part of its cell that's in the district, and reads the noise where they stand. The noise may have any frame. A value that equals a limit is in the band above it. Here, half of the last cell has no noise value, so 17 homes are counted as missing.

[hosts/c/demo.c](hosts/c/demo.c) is a longer job, with three districts, a hole and a lake.

## The other calls
`gridtotals_cover` gives each cell's fraction, as spans along the rows. `gridtotals_summarize` gives a zone's weighted total, mean, minimum, maximum and percentiles. It weighs each cell by its fraction, times a second grid if you pass one.

Make a grid with the call for your array's type. It reads the array row by row and doesn't copy it, so keep the array while you use the grid.

| Array of | Call | Pass the array and its number of items as |
|-|-|-|
| `double` | `gridtotals_float64_grid` | `gridtotals_F64Slice` |
| `float` | `gridtotals_float32_grid` | `gridtotals_F32Slice` |
| `int32_t` | `gridtotals_int32_grid` | `gridtotals_I32Slice` |
| `int16_t` | `gridtotals_int16_grid` | `gridtotals_I16Slice` |
| `uint16_t` | `gridtotals_uint16_grid` | `gridtotals_U16Slice` |
| `uint8_t` | `gridtotals_uint8_grid` | `gridtotals_Bytes` |

For another layout, set the grid's `first`, `row_stride` and `column_stride` afterwards. They count items, not bytes, and a stride may be negative. Calls keep no state, so threads may make them at once.

## Warnings
- **Check `missing` and `off_grid`.** Statistics and homes only use the rest of a zone.
- **Compile with `-Wall`.** An array of the wrong type draws a warning, but gcc otherwise leaves that out if only the sign differs.
- **Avoid filling in a grid by hand,** since two slips compile silently. A mark is ignored unless it's switched on, as in `.nodata = {true, -9999}`. And samples without their `.kind` are read as doubles, even past the array's end.
- **Zero a `gridtotals_LandUse` that you fill field by field,** or it may get a ceiling. An initializer that leaves `ceiling` out sets none.
- **Don't pass placed homes to `summarize` as weights.** That applies a border cell's fraction twice, so use `count_by_band`.
- **The mean is arithmetic.** Only `count_by_band` also gives the energy mean, by which decibels are averaged. To get one from `summarize`, pass a grid of energies.
- **Free each `ok` result** with its `gridtotals_drop_` function. A problem needs no freeing.
- **Two things abort the process,** unless the call is inside `gridtotals_TRY`: running out of memory, and a `kind` that isn't one of the header's. Other bad input gives a problem.

## What's proved, and what's only tested
What's proved holds for every input. The proofs take Stet's own library as given, and say nothing of time, of memory, or of a pointer, a size or a `kind` that C gets wrong.

### Coverage
It's **proved** that spans are inside the frame, are in order and never give a cell twice. Each fraction is above 0 and at most 1.

It's **only tested** that the fractions and the area off the grid match the polygons, and so that holes don't count, overlaps count once and a cell that's just touched is left out. Fractions agree with a separate slow version to 2·10⁻⁸ of a cell, on awkward rings and on frames in the Dutch grid, UTM and degrees. All the proofs below start from these fractions, in billionths.

### Spreading homes
These are **proved**:
- A district's homes are whole numbers that add up exactly to its total.
- Every home is on a suitable cell of the district, and none is on a code that's listed with a weight of 0. No cell is listed twice.
- No cell gets more homes from one district than its room, or than its ceiling.
- A cell whose share is above its room gets exactly its room, and the other homes are shared again until no share is. Every other cell's homes are less than 1 from its last share, for any weights and any number of homes.
- If no share is above its room, the district isn't refused for room, and its placements are the same as without ceilings.
- Good input gets `no_suitable_cell` exactly when no cell is suitable. Otherwise, unless it overflows, it gets `too_little_room` exactly when the rooms add up to less than the homes, and is told that sum.
- The known, missing and suitable areas are the sums of those cells' fractions, also in a `no_suitable_cell`, which gives the first two.

It's **only tested** that a weight's bits are read as the right number, that the roundings are spread over the map, and that weights such as 0.1 and 0.3 place homes as 1 and 3 do.

### Summaries
These are **proved**:
- A cell whose value or weight is missing adds to the missing area, and every other cell to the known area.
- The statistics are made from exactly the cells that have a value and a weight above 0, and are absent only if there are none. The minimum and the maximum are the least and the greatest of those values.
- Each percentile is the smallest of those values that has the asked share of the weight at or below it. That goes by the weights once they're scaled to whole numbers, and by the percentage rounded to six decimal places. A share that's short by at most 10⁻¹² counts as reached. Percentiles come in the order asked.

It's **only tested** that the scaling is good to 10⁻¹⁵ of the largest weight, and that the weights' unit doesn't change a percentile. So is the arithmetic of weights, totals, means and areas in cells, for numbers and products from 10⁻²⁹⁰ to 10²⁹⁰.

### Counting by band
It's **proved** that the counts for the bands, missing and off the grid add up exactly to the homes given. Placements that `distribute` made are never refused as bad for the same district and frame.

The call first works out how many homes stand in each of the values' cells. Starting from those numbers, these are **proved**:
- Each count is less than 1 from its share, so a band in which no home stands gets none.
- A value is in a band whose lower limit it reaches, and whose upper limit it doesn't. For a `float` grid, the limits are first rounded to floats. A missing value adds to no band's share.
- The statistics are made from exactly the homes that have a value, and are absent only if there are none. The minimum, the maximum and the percentiles are as in a summary.

Those first numbers are **only tested**, and so is that holes and touched cells get no homes. It's also only tested which counts are rounded up, that the statistics weigh the homes as the counts do, that both means are right, and that the placements' order doesn't matter.

### Refusals and crashes
These are **proved**:
- Bad input is refused with a problem that it really has, at the point, cell or index that's named. Good input is accepted, unless it gets `no_suitable_cell`, `too_little_room` or `overflow`.
- A layout is refused exactly when two cells would read the same item, or a cell is outside the array.
- On good input, `distribute` gives `overflow` exactly when a suitable cell's weight times its fraction times 10⁹ is too large for a `double`. `summarize` gives it exactly when the weight or the total that it adds up, times 10⁹, is too large. `count_by_band` gives it if the homes add up beyond 2⁶³ − 1.
- No call panics, so no index is outside its array, no integer overflows and nothing is divided by an integer 0. `cover`, `summarize`, `distribute` and `count_by_band` always end.

It's **only tested** that `count_by_band` doesn't give `overflow` for ordinary input. So are the messages, the calls that make a grid, the warning for an array of the wrong type, and calling from C and from several threads.

## Speed and limits
A frame has 1 to 10⁹ rows and columns, and a zone's points have to be within 10⁹ cells of its origin. These times are for one core.

| Job | Call | Seconds |
|-|-|-|
| [16 million cells, in 400 ragged districts of 4,000 points](hosts/c/large.c) | `cover`, `summarize` or `distribute` | At most 2 |
| [A million cells, and 5,000 land uses with ceilings](hosts/c/ceilings.c) | `distribute` | 0.2 |
| The same, with weights that span a `double`'s whole range | `distribute` | 1.5 |
| [40,000 hectares in 100 districts, with noise on 10 m cells](hosts/c/city.c) | `count_by_band` | 2 |
| One zone with 40,000 holes, or 100,000 buildings | `cover` | 0.5 |
| [4,000 buffers that overlap](hosts/c/buffers.c) | `cover` | 0.1 |
| An east-west border that zigzags through 100,000 points | `cover` | 0.6 |
| [A district with its own 1,200 crossing ditches](hosts/c/ditches.c) | `cover` | 0.2 |
| The same, with the ditches cut out as holes and put back | `cover` | 4 |
| A district with its own 8,000 crossing ditches | `cover` | 9 |

Coverage takes time for each point, and for each place where two edges cross. So long, thin polygons that cross are slow, even if their outline is simple. `distribute` takes two to four times as long if its weights are more than about a million times apart. The work of `count_by_band` goes by the district's borders and the cells on which homes stand, and not by the size of either grid.

A summary with percentiles needs about 50 bytes for each cell of its zone. `count_by_band` needs about 100 for each of the values' cells that has homes, and 200 for each placement.

[NOTES.md](NOTES.md) has the finer rules, such as how slivers and ties are treated.
