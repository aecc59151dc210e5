# Reviews

## 2027-01-09, of 6b90183
One small bug was found. No input lost a home, put one on water, passed a room or counted a missing value.

### What was tried
All of it was through the released C library, against models in exact fractions.
- `cover` and `count_by_band` on 60,000 zones with rings that cross, repeat, overlap and follow each other by different points. The frames were in the Dutch grid, UTM and degrees, with values finer, coarser, shifted and reversed. Fractions were within 4·10⁻⁹, and no cell that's only touched was counted. Counts and statistics agreed, apart from 12 exact ties.
- `distribute` on 760,000 small districts, with and without ceilings, and with whole, decimal and repeating weights. Only the repeating ones went wrong (bug 1).
- `summarize` on 100,000 layouts, good and bad, of every sample type, and with odd `nodata` marks.
- Time: a million cells with 20,000 land uses (0.6 s), a million tied values (0.03 s), a million placements (2 s), a ring of a million points (0.2 s), 160,000 adjoining parcels (2 s) and 300,000 buildings (16 s).

Unless a case says otherwise, the frame has its origin at (0, 100), steps of 100 and -100, three columns and one row, and the district fills it.

### Bugs
**1. With weights such as 1/3, a cell can be a whole home from its share, and a ceiling that no share passes then changes the placements.**
- Input: the cells are houses, flats, houses, with weights `1.0 / 3` and `2.0 / 3`, which as doubles are exactly 1 to 2. There are 102 homes.
- Right answer: the shares are 25.5, 51 and 25.5, so the flats get 51. The ticket rounds each "to less than 1 from its share". A ceiling of 51 on flats changes nothing, by the ticket's second must-hold (rule 13 in NOTES.md). Weights 1 and 2 do give 26, 51, 25 both ways.
- What it did: 25, **52**, 25 without ceilings, and 26, 51, 25 with that ceiling.
- It also errs downwards. With both weights `100.0 / 3`, and the district from x = 50 to 250, it gives 26, **50**, 26.
- The total stays exact, and the error was one home. NOTES.md admits the case of one too many, but the ticket makes no exception.

### For the owner to decide
These were all seen, and could hurt a user. README.md or NOTES.md names the first six.
1. **A sliver can take hundreds of homes.** The cells are water, water, houses, and the district ends at x = 200.001. All 500 homes go on that 0.1 m², and the district isn't reported. With flats (ceiling 120) in place of the water, it gives 120, 120, 260, and `suitable` is 2.00001, so nothing shows it. A ceiling on every land use prevents it. Should a cell need a least cover?
2. **Unknown land use pushes homes onto the rest.** On missing, missing, houses, 500 homes give 0, 0, 500, and only `areas.missing` shows it. With a ceiling of 120, 300 homes get `too_little_room`, which doesn't mention the missing area.
3. **A job that fills a `gridtotals_LandUse` field by field can get ceilings that it never set.** One that set just `code` and `weight`, in reused `malloc` memory, compiled with no warning about it. It got `too_little_room` (room for 3) in place of 20, 80, 20. The ticket says that a job which sets no ceiling keeps its placements.
4. **Districts that share a cell can pass its ceiling together.** Two that each cover half a cell with a ceiling of 25 put 26 homes on it.
5. **Percentages are rounded to six places.** On the values 1, 2, 3, the percentage `200.0 / 3` gives 3 and not 2.
6. **A long, jittery east-west border is slow.** One of 18 km, with 100,000 points that stray up to 0.5 m north or south, takes 100 s in `cover`. With 20,000 points it takes 3 s.
7. **Long parts or holes that cross each other are slow.** Take a square polder, turned by 0.3 radians, with a ditch 5 m wide every 30 m in both directions, each as one hole. With 200, 400, 800 and 1,200 ditches, `cover` takes 0.8, 7, 50 and 166 s. The last has only 4,804 points, and the same strips as parts take as long. At 6b90183, README.md says that they "may overlap freely". It isn't listed as a bug, since few real zones have so many crossings.
8. **The rounding of fractions can decide a percentile's tie.** On three cells of 30 m with the values 50, 50, 70, a zone covers 1/3, 1/3 and 2/3. Half of it is at 50, but `summarize` gives a median of 70, by the fractions 0.333333333 and 0.666666667. `count_by_band` gives 50 for 1, 1 and 2 homes there. NOTES.md says both that fractions are rounded and that "rounding doesn't decide a tie".
9. **Roundings can line up in stripes.** 2,048 homes on 64 by 64 equal cells leave every odd column empty. If one column is loud, `count_by_band` finds 64 homes in it (column 10) or none (column 11), where an even spread has 32.

## 2027-01-09, of 34216d8
This looked where the review above didn't. It found no wrong answer, and one small bug of speed. The code hasn't changed since that review, so its bug is still open.

### What was tried
All of it was through the released C library.
- The calls from C, on 100,000 inputs with empty rings, null empty slices, NaN, infinities and extreme numbers, which drew every kind of problem. The answers were identical from four threads with 32 KB stacks, and when the caller rounds upwards, flushes to zero or traps on floats. Valgrind found no leak or bad read in 4,000 of them. Inside `gridtotals_TRY`, failing each of 300 allocations in turn lost no memory.
- 32,000 shapes cut into as many as 3,000 shuffled, repeated and overlapping pieces, as parts and as holes. Fractions matched the whole shape's to 7·10⁻⁹, and no seam added a cell.
- Ceilings on 38,000 districts of up to 2,500 cells and 300 land uses, with up to 16 rounds, against an exact model. Many were full, or one home from it. Reordering the land uses, the ring or the grid's storage changed nothing, and `count_by_band` gave the same homes back.
- `count_by_band` on 24,000 districts up to 10⁷ cells from the origin, with values from 20,000 times finer to 1,000 times coarser, against exact areas. Every count was less than 1 from its share. Four, all 10⁷ cells out, left a speck with under 0.01 homes out of the minimum or the maximum.
- 50,000 districts without ceilings, against the library before that ticket (7b520ad). The placements and the speed were the same.
- Time: fans of triangles, 80,000 buffers, values in patterns that are hard to sort, 250,000 land uses with patterned codes, and frames of one row or one column with 100,000 limits. No call took over 2 s.

### Bugs
**1. Parts that merge into a plain square can take minutes.**
- Input: `cover`, on a frame with its origin at (125000, 493000), steps of 100 and -100, and 600 rows and columns. The zone's parts are the square from (0, 0) to (30n, 30n) and, for each i from 0 to n − 1, the strips from (30i, 0) to (30i + 5, 30n) and from (0, 30i) to (30n, 30i + 5). All are turned by 0.3 radians about (0, 0), and then moved by (155000, 463000). That's a district together with its own ditches.
- Right answer: the square's cells, within seconds. README.md says that "parts and holes that merge into a simple outline are quick", and that crossing parts cost by the corners that they "leave in the outline". These leave none. The square alone takes under 0.01 s, and all the parts unturned take 0.01 s.
- What it did: gave the right area after 4, 30 and **115 s**, for n = 200, 400 and 600. The last has 4,804 points.
- With n = 400, it takes 107 s if the 160,000 fields between the strips replace the square, though the fields alone take 16. It takes 29 s if the square and the strips are all holes.
- It's close to case 7 above, but there the outline really has those corners, and README.md warns of it. Few real zones have so many crossings.

### For the owner to decide
These were all seen. The frame is as in the review above, unless a case says otherwise.
1. **A slip in a C initializer counts missing values, with no warning.** Take the `float` values 50, 60, -9999, whose mean is 55 with one cell missing. With `.nodata = {-9999}` or `.nodata.value = -9999` in place of `{true, -9999}`, the mean is -3296.33 and nothing is missing. With `.samples = {.float32 = …}` and no `kind`, the floats are read as doubles, past the size given, and the mean was 3.7·10¹¹. All three compile silently under `-Wall -Wextra`. README.md names a wrong `kind` as a gap. Should the library have helpers that build a grid?
2. **A home can go to a far lighter cell, and pass over the heavy ones.** The cells are houses (weight 1), farmland (weight 0.001), houses. 1 home gives 0, 1, 0, and 101 give 50, 1, 50. A neck of houses 1 mm wide between two whole hectares of houses also gets the only home. Each is less than 1 from its share, but NOTES.md speaks only of passing a "slightly heavier" cell.
3. **With a low ceiling, a narrow district has no room at all.** On a row of 30 hectares with a ceiling of 1, a ribbon 49 m wide covers 14.7 ha, but 10 homes get `too_little_room`, with room for 0. At 50 m wide it takes 30 homes. That follows the ticket's rounding of each cell's room.
4. **A row stride that's too short is accepted.** A grid of three columns and two rows, with the values 1, 2, 3, 10, 20, 30 and a `row_stride` of 2 (the rows, and not the columns), totals 39 in place of 66. A stride of 0 is refused for repeating cells, but this repeats them too.
