# Notes
There are no open questions. README.md has the protocol, and says what a departure, a mark and a span are.

## Rules that must always hold
1. Expanding the instructions gives exactly the stated row count and final stitch count. If I ask for both edges, that's with every step worked at both.
2. No step moves more needles than the machine allows for its kind, and no row is wider than the bed.
3. No step falls on a forbidden row.
4. Every row has its edge stitches and a whole number of pattern repeats.
5. A slope too steep to knit is reported, and never quietly flattened. If I give a tolerance, the rest of the edge may make up for forbidden rows, but never for the machine's limits.
6. The piece comes out the right size after washing: its rows, cast-on and final count are the nearest that its own batch's swatch allows.
7. The knitting is never further from my outline than the stated departure, which is never over my tolerance. That covers every unmarked line, even in a span.
8. A poor fit in one place never excuses a poor fit in another: no run of rows could be knitted a whole repeat closer by changing only those rows. The cast-on, the cast-offs and the final count are fixed.
9. A tolerance decides only whether I get the plan. It never changes the plan, and a larger one never loses it.
10. Stitches are cast off only where I marked. A cast-off removes exactly the stitches between the counts at its two ends, each of which is rounded by itself.
11. Each edge of a symmetric piece is knitted just as it would be alone. The bed has to hold the whole row, and the other rules hold for each half.
12. A gentle slope never has a double step where two neighbouring single steps would fit closer, unless rule 8 needs it at a corner.

## Other rules

### Counts and steps
- A *shaping row* is one on which the machine can shape, by its `shaping_interval`. A *permitted row* is a shaping row that the pattern doesn't forbid.
- When rounding to rows or repeats, a tie goes to the larger piece. A tiny change of width that crosses a tie needs a step like any other, so it can be too steep.
- A step may fall on the last row, and then counts toward the final stitches.
- An outline can't taper to nothing: the final count keeps the edge stitches, or one repeat if there are none.
- With `both_edges`, a piece is too wide if twice any point's count is over the bed, even at a tip that would be left off. Without it, only the outline itself has to fit, even if it's half of a piece.
- A batch has one swatch, for every machine. One that measures differently is listed once for each machine, under different names.

### Steep slopes
A *corner* is an end of an unmarked part of the outline, or a point where it turns. A point that's within 0.01 mm of a straight line, in height and in width, may be taken as part of that line. So points that were rounded still draw one line, but they can move a slight bend a little, and tip a slope that had no step to spare. Each unmarked part has to pass three tests, which count the permitted rows in a span too.
- **The machine's rate.** Between any two points, the edge gets at most one step of whole repeats for each shaping interval, rounded up. A level step gets one, so an unmarked underarm that's wider than `max_decrease` is too steep. A machine that can't move a whole repeat at once can't shape that pattern.
- **The permitted rows.** Between any two corners, the edge gets only the permitted rows between them, and one more that's within a shaping interval of either end. So a curve is too steep if its rounded count changes between two corners that have no permitted row near them, however little its width does. A straight line's other rows may make up for its forbidden ones.
- **Turning back.** An edge that goes out and in by turns between corners, by at least a repeat each time, needs a permitted row for each of its steps. Each slope takes the steps for the whole repeats that fit between its widths, and the rows count from a shaping interval below the first slope to one above the last. The slope that runs out of rows is too steep, however gentle it is, and `possible` counts only the rows that are left for it.

### Which refusal is given
An outline gets the first of these that it deserves:
1. `bad_request`, `unknown_batch` or `unknown_machine`, and then a refusal for size. That's for the rows, or else for the lowest point that's too narrow or too wide. With `both_edges`, it's the whole piece's.
2. The lowest step that's over `max_cast_off`.
3. The steep slope, in any part, that falls furthest short, or else the lowest that runs out of rows by turning back.
4. The lowest unmarked part that can't get from its first count to its last on the permitted rows that the spans leave it, or the lowest cast-off of a piece that has no permitted row. Only this refusal suggests removing marks, and only for a part between two cast-offs.
5. A departure that's over the tolerance, and then a reply that's too long to send.

A tolerance skips 3 if the outline would pass those tests with no forbidden rows, and doesn't deserve 4. Otherwise the reply is the same as without a tolerance, so its numbers count the forbidden rows, and it can name a slope that the tolerance would have excused. A `tolerance_mm` of `null` is a bad request. A point in a refusal has only its height and width, and not its mark.

### The fit
- A close fit matters more than short instructions, so two spacings are interleaved. A group holds 16 entries at most, and no other group.
- Only the outline's first and last widths are always knitted. A sharp tip between them may be left off, if that doesn't add to the largest departure, or cost any run of rows a whole repeat.
- An even slope has even steps, except where the closer fit wins. On one of a repeat or more for each shaping row, the opening steps may be larger and the last smaller.
- A *gentle slope* runs straight from one corner to the next, moves less than a repeat for each shaping row, and has none of its own shaping rows forbidden. An ordinary step on it that moves several repeats gives one to an idle permitted row beside it, even just beyond the corner, if that fits the rows between them closer. But where the outline turns at or between the two rows, the step may stay for rule 8's sake, if it's the machine's largest or the machine shapes only one way. A slope that has forbidden rows of its own keeps its double steps.

### Cast-offs
- The edge reaches a cast-off with its first point's count, and leaves with its last point's. If those are equal, it's treated as unmarked.
- Each repeat goes on the permitted row whose top is nearest to where the marked lines cross the middle of its washed width. A tie goes to the higher row. Repeats that share a row make one step, even from two cast-offs.
- Such a step is limited by `max_cast_off`, and not by `max_decrease`. It's never spread over more rows, or counted together with an ordinary decrease.
- A span runs from the lowest to the highest of its cast-off's points and its steps' row tops, ends included. No ordinary step falls on a row whose top is in a span.
- An unmarked bulge isn't too steep just because a span takes its rows. If it passes the tests for steep slopes, and ends with the count it began with, it's left off.

### The departure
It's the largest of three measures. Of figures that round up alike, it's the one whose rows start lowest.
- **Outside the spans,** each row is measured sideways from the outline. The final count is one more row, and the outline goes straight on above its last point. So an unmarked level step that's just off a permitted row may be knitted as two steps, and show a large departure.
- **A cast-off's step** departs by the furthest that its marked lines lie above or below its row's top, across the washed width that it removes. Widths beyond the lines' ends don't count.
- **An unmarked line in a span** is measured sideways, from the cast-off's first count if it comes before it, and from its last count if after. Where spans overlap, that's the cast-off next to it along the outline. Both widths of a level step count. If it's exactly at a row's top, its first width belongs to that row, and its second to the next.

A step's departure is named by its row. A sideways one is named by all the rows from one permitted row to the next, even in a span. A level step at height 0 is below the knitting, so only its second width counts.

### The catalog
- Only the operator's file changes it, since a sender over UDP can be forged. A workstation isn't told if an edit was refused.
- An edit that keeps both the file's size and its time needs a SIGHUP.
