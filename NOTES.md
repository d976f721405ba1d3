# Notes

## Open questions
1. **Which gives way when a slope's equal steps are a whole repeat further off than they need be?** The owner asks that an even slope keep its even steps, and that no run of rows could be a whole repeat closer. On a slope of a repeat or more for each shaping row, both can't always hold. We keep the second, since it's a rule that must hold, so its opening steps can be larger and the last smaller. In merino-2417 on flat-7, 200 to 100 mm over 75 mm decreases by 3, then by 2 thirteen times, then by 1. Fifteen steps of 2 would leave rows 3 to 30 6.67 mm off, where these are 3.34 mm off. The alternative exempts a slope whose steps are all equal.

## Rules that must always hold
1. Expanding the instructions gives exactly the stated row count and final stitch count.
2. No step moves more needles than the machine allows, and no row is wider than its bed.
3. No step falls on a forbidden row.
4. Every row has its edge stitches and a whole number of pattern repeats.
5. A slope too steep to knit is reported, and never quietly flattened. If I give a tolerance, the rest of the edge may make up for forbidden rows, but never for the machine's limits.
6. The piece comes out the right size after washing: its rows, cast-on and final count are the nearest that its own batch's swatch allows.
7. The knitting is never further from my outline than the reply says.
8. A poor fit in one place never excuses a poor fit in another: no run of rows could be knitted a whole repeat closer.
9. If I give a tolerance, I never get knitting that's further than that from my outline.
10. A tolerance decides only whether I get the plan. It never changes the plan, and a larger one never loses it.

## Other rules
- A step adds or removes whole repeats, so a machine that can't move a whole repeat at once can't shape that pattern.
- A batch has one swatch, for every machine. One that measures differently is listed once for each machine, under different names.
- One edge is shaped at a time. For a symmetric sleeve the counts, and the check against the needle bed, are for one half.
- The operator records swatches and machines, in a file. Nothing can be changed over UDP, where a sender can be forged.
- A close fit matters more than short instructions. Two spacings are interleaved, and a group holds 16 entries at most, and no other group.
- Casting off is limited like any decrease, so an underarm or the flat of a neckline that's wider than `max_decrease` is too steep. Start the outline above it.
- When rounding to rows or repeats, a tie goes to the larger piece.
- A *corner* is an end of the outline, or a point where it turns. A point that's within 0.01 mm of a straight line, in height and in width, may be taken as part of that line.
- Between any two points, the edge gets at most one step of whole repeats for each shaping interval, rounded up. A level step gets one. A slope that needs more is too steep.
- Between any two corners, the edge also gets only the permitted rows between them, and one more that's within a shaping interval of either end.
- An edge that goes out and in by turns between corners, by at least a repeat each time, needs a permitted row for each of its steps. Each slope takes the steps for the whole repeats that fit between its widths, and the rows count from a shaping interval below the first slope to one above the last. The slope that runs out of rows is too steep, however gentle it is.
- Forbidden rows partway along a straight slope don't make it too steep if its other rows can make up for them, however many points draw it (README.md has the limits). The departure shows what that cost.
- Without a tolerance, there's no limit to what a straight line may make up for, and the rest of a curve makes up for nothing. So a curve is too steep if its rounded count changes between two corners that have no permitted row near them, however little its width does.
- With a tolerance, an outline is too steep only if it would be with no forbidden rows, or if all its permitted rows together can't get from the cast-on to the final count. It then gets the same reply as without one, whose numbers do count the forbidden rows. Any other outline is fitted, and is refused if its stated departure is over the tolerance.
- A `tolerance_mm` of `null` is a bad request, and isn't taken as no tolerance.
- The largest departure is as small as it can be. So is that of any run of neighbouring rows, to within less than a repeat's width, among the permitted knittings whose counts differ only in those rows. The cast-on and the final count are fixed.
- An even slope has even steps, though on one of a repeat or more for each shaping row, the opening steps may be larger and the last smaller.
- Only the outline's first and last widths are always knitted. A sharp tip between them may be left off, if that doesn't add to the largest departure, or cost any run of rows a whole repeat.
- The departure is measured only sideways. So a level step that's just off a shaping row may be knitted as two steps, and show a large departure.
- The departure treats the final count as one more row, and the outline as going straight on above its last point. A level step at height 0 is below the knitting, so only its second width counts toward the departure.
- A step may fall on the last row, and then counts toward the final stitches.
- An outline can't taper to nothing: the final count keeps the edge stitches, or one repeat if there are none.
