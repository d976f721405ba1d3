# Notes

## Open questions
1. **Should a gentle slope that has forbidden rows share its double steps too?** Rule 16 was asked for on slopes with none, so the others keep their plans. Sharing would bring some rows closer in about 6% of those that we drew, and no departure would grow. A slope does share if the piece's forbidden rows are all elsewhere, as in a cuff below it.

## Rules that must always hold
1. Expanding the instructions gives exactly the stated row count and final stitch count.
2. No step moves more needles than the machine allows, and no row is wider than its bed.
3. No step falls on a forbidden row.
4. Every row has its edge stitches and a whole number of pattern repeats.
5. A slope too steep to knit is reported, and never quietly flattened. If I give a tolerance, the rest of the edge may make up for forbidden rows, but never for the machine's limits.
6. The piece comes out the right size after washing: its rows, cast-on and final count are the nearest that its own batch's swatch allows.
7. The knitting is never further from my outline than the reply says. No unmarked line, even in a span, is further from its count than the stated departure.
8. A poor fit in one place never excuses a poor fit in another: no run of rows could be knitted a whole repeat closer.
9. If I give a tolerance, I never get knitting that's further than that from my outline.
10. A tolerance decides only whether I get the plan. It never changes the plan, and a larger one never loses it.
11. A cast-off removes exactly the stitches between the counts at its two ends, each of which is rounded by itself.
12. Stitches are cast off only where I marked, and never more at once than the machine can.
13. If I ask for both edges, working every step at both takes the stated cast-on to exactly the stated final count.
14. Each edge of a symmetric piece is knitted just as it would be alone.
15. If I leave `both_edges` out, or give false, I get the reply for one edge, with nothing doubled or added.
16. A gentle, even slope never has a double step where two neighbouring single steps would fit closer.

Rules 1 to 10 and 16 hold for a piece with cast-offs too, with its departure measured as below. For a symmetric piece, the bed has to hold the whole row, and the rest of rules 1 to 12, and 16, hold for each half.

## Other rules
- A step adds or removes whole repeats, so a machine that can't move a whole repeat at once can't shape that pattern.
- A batch has one swatch, for every machine. One that measures differently is listed once for each machine, under different names.
- Without `both_edges`, the counts and the check against the needle bed are for the outline alone, even if it's half of a piece.
- With `both_edges`, a piece is too wide if the whole doesn't fit the bed, though its half does. That's if twice any point's count is over the bed, even at a tip that would be left off. That's a refusal for size, so it can come before the one that the half alone would get.
- The operator records swatches and machines, in a file. Nothing can be changed over UDP, where a sender can be forged. A workstation isn't told if an edit was refused.
- A close fit matters more than short instructions. Two spacings are interleaved, and a group holds 16 entries at most, and no other group.
- Unless it's marked as a cast-off, an underarm or the flat of a neckline that's wider than `max_decrease` is too steep.
- When rounding to rows or repeats, a tie goes to the larger piece. A tiny change of width that crosses a tie needs a step like any other, so it can be too steep.
- A *corner* is an end of the outline, or a point where it turns. A point that's within 0.01 mm of a straight line, in height and in width, may be taken as part of that line.
- Between any two points, the edge gets at most one step of whole repeats for each shaping interval, rounded up. A level step gets one. A slope that needs more is too steep.
- Between any two corners, the edge also gets only the permitted rows between them, and one more that's within a shaping interval of either end.
- An edge that goes out and in by turns between corners, by at least a repeat each time, needs a permitted row for each of its steps. Each slope takes the steps for the whole repeats that fit between its widths, and the rows count from a shaping interval below the first slope to one above the last. The slope that runs out of rows is too steep, however gentle it is.
- Forbidden rows partway along a straight slope don't make it too steep if its other rows can make up for them, however many points draw it (README.md has the limits). The departure shows what that cost.
- Without a tolerance, there's no limit to what a straight line may make up for, and the rest of a curve makes up for nothing. So a curve is too steep if its rounded count changes between two corners that have no permitted row near them, however little its width does.
- With a tolerance, an outline is too steep only if it would be with no forbidden rows, or if all its permitted rows together can't get from the cast-on to the final count, or an unmarked part runs out of rows as below. It then gets the same reply as without one, whose numbers do count the forbidden rows. Any other outline is fitted, and is refused if its stated departure is over the tolerance.
- A `tolerance_mm` of `null` is a bad request, and isn't taken as no tolerance.
- The largest departure is as small as it can be. So is that of any run of neighbouring rows, to within less than a repeat's width, among the permitted knittings whose counts differ only in those rows. The cast-on, the cast-offs and the final count are fixed.
- An even slope has even steps, except where the closer fit wins. On one of a repeat or more for each shaping row, the opening steps may be larger and the last smaller.
- A *gentle, even slope* runs straight from one corner to the next, moves less than a repeat for each shaping row, and has none of its own shaping rows forbidden. An ordinary step on it that moves several repeats gives one to an idle shaping row beside it, if that fits the rows between them closer. If it's no closer, the step stays. So do the steps of a slope that has forbidden rows.
- That idle row may be just beyond the slope's corner. But rule 8 comes first. So where the outline turns at or between the two rows, the step may stay if it's the machine's largest, or the machine shapes only one way.
- Only the outline's first and last widths are always knitted. A sharp tip between them may be left off, if that doesn't add to the largest departure, or cost any run of rows a whole repeat.
- An unmarked line is measured only sideways. So an unmarked level step that's just off a shaping row may be knitted as two steps, and show a large departure.
- The departure treats the final count as one more row, and the outline as going straight on above its last point. A level step at height 0 is below the knitting, so only its second width counts toward the departure.
- A step may fall on the last row, and then counts toward the final stitches.
- An outline can't taper to nothing: the final count keeps the edge stitches, or one repeat if there are none.

### Cast-offs
- A mark is on the line that ends at its point. That line must narrow, by at least as much as it rises.
- Neighbouring marked lines make one *cast-off*. The edge reaches it with its first point's count and leaves with its last point's. If those are equal, it's treated as unmarked.
- Each repeat goes on the permitted row whose top is nearest to where the marked lines cross the middle of its washed width. A tie goes to the higher row. Only a tolerance limits how far off that row can be. Repeats that share a row make one step, even from two cast-offs.
- Such a step is limited by `max_cast_off`, and not by `max_decrease`. It's never spread over more rows, or counted together with an ordinary decrease.
- A cast-off's *span* is the heights from the lowest to the highest of its points and its steps' row tops, ends included. No ordinary step falls on a row whose top is in a span.
- A cast-off's own lines aren't measured sideways. Each step departs by the furthest that its marked lines lie above or below its row's top, across the washed width that it removes. Widths beyond the lines' ends don't count.
- An unmarked bulge isn't too steep just because a span takes its rows. If it passes the rules for steep slopes, and ends with the count it began with, it's left off, and the piece gets its plan unless that's over its tolerance.
- Both widths of an unmarked level step in a span are measured, unless it's at height 0. If it's exactly at a row's top, its first width belongs to that row, and its second to the next.
- The departure is the largest of either kind. Of those that round up alike, it's the one whose rows start lowest. A step's is named by its row. A sideways one is named by all the rows from one permitted row to the next, even in a span.
- After the refusals for size come these, in order:
  1. The lowest step that's over `max_cast_off`.
  2. The rules above for steep slopes, within each unmarked part, whose ends are corners. They count the permitted rows in a span too. The slope that's reported falls furthest short of any part's.
  3. The lowest unmarked part that can't get from its first count to its last on the permitted rows that the spans leave it, or the lowest cast-off of a piece that has no permitted row.
- Only refusal 3 suggests removing marks, and only for a part between two cast-offs. If a slope is too steep as well, the reply is about that slope alone.
- An outline that breaks 1 or 3 gets the same reply with any tolerance as with none, even if that's the reply for 2.
- A point in a refusal has only its height and width, and not its mark.
