# Notes

## Open questions about the spec
None.

## Rules that must always hold
1. A district's homes are whole numbers that add up exactly to its total.
2. No home lands on water, on another excluded cell, or on a cell that its district doesn't reach.
3. A district with no suitable cell is reported, even if it has no homes. One that has a suitable cell never is.
4. Each cell's homes are less than 1 from its share, so a share that's a whole number is met exactly. Shares are exact for any number of homes, by the fractions in billionths and the weights as the `double`s that were given. Under ceilings, it's the cell's last share that counts.
5. No cell gets more homes than its room. A district with more homes than its suitable cells have room for is refused with `too_little_room`, which gives the room that it has.
6. If no cell's share is above its room, the placements are the same as without ceilings, whatever the weights.
7. Placements that the library made for a district and a frame are never refused as bad for them.
8. A district's counts for the bands, missing and off the grid are whole numbers that add up exactly to the homes given. Each is less than 1 from its share, so a band in which no home stands gets none.
9. A missing value is never counted as zero or as any other number, so it adds to no band's share and to no statistic.
10. A cell counts for as much of it as the zone covers, and holes don't count.
11. A percentile is the smallest of the zone's values that has at least the asked share of the weight at or below it. It's never interpolated.
12. No accepted grid reads one item for two cells of its frame, whichever cells the zone covers. Such a grid is a `bad_layout`.
13. Bad shapes, grids and numbers get an error. They never crash the job, or cause a read outside its arrays.

## Other rules

### Zones and grids
- Points and fractions are rounded to billionths of a cell. A cover below 10⁻⁸ of a cell (1 cm² of a hectare) counts as none, and any other counts. So a district that's all water, but whose border strays 1 mm onto a hectare of houses, puts all its homes there and isn't reported. Only a tiny `suitable` area shows it.
- A point that's on a cell's wall to within the rounding of a `double` (3 nanometers in UTM) is put exactly on it. Slanted edges aren't mended like that, so with cells of a few centimeters in UTM, two rings that follow one line by different points can leave a sliver that counts.
- `off_grid` is exactly 0 if no ring leaves the frame. A spike that leaves it, and encloses nothing, can give about 10⁻⁸.
- A ring encloses the ground that it goes round an odd number of times. One with fewer than three points encloses nothing.
- A grid's rows may interleave without meeting, and a single row or column may have any stride in that direction.
- For a `float` grid, `nodata` is rounded to a float before it's compared.

### Summaries
- A grid of weights has exactly the same frame as the values. A weight is taken to be spread evenly over its cell.
- An infinite value, or a negative or infinite weight, is refused if it's in a cell of the zone that isn't missing.
- A total that's too small for a `double` is 0, and the zone still gets its mean.
- A percentage is from 0, which gives the minimum, to 100, which gives the maximum.
- Rounding can decide a percentile. Of three equal cells, the percentage 200/3 gives the third. And a zone that covers 1/3, 1/3 and 2/3 of cells with 50, 50 and 70 has a median of 70.

### Spreading homes
- A land-use code may be listed only once. An infinite land use is just a code that isn't listed.
- If part of a district is off the grid, or its land use is missing, all of its homes go to the cells that are known to be suitable.
- Roundings are carried from cell to cell, and don't go to the largest remainders. So on cells that weigh 1, 0.001 and 1, a district's only home goes to the middle one. They can also line up: 2,048 homes on 64 by 64 equal cells leave every odd column empty. The same input always gives the same homes.
- Weights such as 0.1 and 0.3 aren't exactly 1 to 3 as `double`s. Their shares are rounded as those of 1 and 3 would be, as far as rule 4 allows. A ceiling that such a share is meant to reach then changes no cell's homes, though it may change the placements' order.
- A land use without a ceiling has no limit. A ceiling below 1 is a `bad_land_use`, even if the weight is 0.
- A room that ends in a half is rounded up. Each district has its own room in a cell that they share, so together they can pass its ceiling by those roundings.
- A cell with a room of 0 is still suitable, and counts in the areas. So a district of such cells, like a ribbon 49 m wide on hectares with a ceiling of 1, gets `too_little_room` if it has homes, and never `no_suitable_cell`.
- `too_little_room` comes after every other problem, including `overflow`.

### Counting by band
- Ground that's less than 10⁻⁸ of the smaller cell thick, or within a `double`'s rounding, gets no homes. The exception is ground that's at least a thousandth of the most that its placement has in one of the values' cells, so that a sliver's homes are still spread along it.
- If a cell's cover is nothing but rounding, and no ground is found in it, its homes stand at its middle.
- A limit has to be finite, and above the one before. That's checked before it's rounded for a `float` grid, so two that round alike have an empty band between them.
- Counts are rounded once for the district. Each gets the whole part of its share, and the homes left over go to the largest remainders. On a tie the highest band goes first, then the lower ones, then missing, then off the grid.
- Shares are kept to 2⁻⁶³ of a home, and remainders that only that rounding could have parted are tied. The rounding of areas can still decide a tie, as on a slanted border.
- The statistics weigh the homes by their unrounded shares. The energy mean lies from the minimum to the maximum, and never causes an overflow.
- A placement is refused if it's outside its frame or repeats an earlier one's cell (even with 0 homes), if its homes are negative, or if it has homes on a cell that the district doesn't cover. The first such one is named.
- An infinite value is refused only where homes stand. Values times homes are an `overflow` from about 10²⁹⁹.
- The district's points have to be within 10⁹ cells of both frames' origins.
