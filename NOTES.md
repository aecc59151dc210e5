# Notes

## Open questions about the spec
- **Which cells can hold homes?** The job lists the land-use codes that can, each with a weight. Every other code is excluded, so a kind of water that nobody thought of gets no homes.
- **What if part of a district is off the grid, or its land use is missing?** All of its homes go to the cells that are known to be suitable, since the total has to add up. The unknown area is reported, so that the job can refuse the answer.
- **Weighted by what?** By each cell's covered fraction, times a second grid (such as homes) if the job passes one.
- **Which percentile?** The smallest value with at least that share of the weight at or below it. It's never interpolated, so it's always a value that the zone has.

## Rules that must always hold
1. A district's homes are whole numbers that add up exactly to its total.
2. No home lands on water, on another excluded cell, or outside its district.
3. A district with no suitable cell is reported, and one that has a suitable cell never is.
4. A missing value is never counted as zero, or as any other number.
5. A cell counts for as much of it as the zone covers, and holes don't count.
6. A percentile is a value from the zone, with the asked share of the weight at or below it.
7. Bad input gets an error. It never crashes the job, or reads outside the job's arrays.
