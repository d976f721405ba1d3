# Notes

## Open questions
1. **Does "keeping the pattern's repeat" apply to every row?** We say yes, so a step adds or removes whole repeats, and a machine that can't move a whole repeat at once can't shape that pattern. The other reading keeps the repeat only at the cast-on and the last row.
2. **Does a batch measure the same on every machine?** We say yes, and keep one swatch for each batch. If it doesn't, list the batch once for each machine, under different names.
3. **Is one edge shaped at a time?** We say yes. A width is measured from the piece's straight side or centre line, so for a symmetric sleeve the counts, and the check against the needle bed, are for one half.
4. **Who records swatches and machines?** We say the operator, in a file. Nothing can be changed over UDP, where a sender can be forged.

## Rules that must always hold
1. Expanding the instructions gives exactly the stated row count and final stitch count.
2. No step moves more needles than the machine allows, and no row is wider than its bed.
3. No step falls on a forbidden row.
4. Every row has its edge stitches and a whole number of pattern repeats.
5. A slope too steep to knit is reported, and never quietly flattened.
6. The piece comes out the right size after washing: its rows, cast-on and final count are the nearest that its own batch's swatch allows.
7. The knitting is never further from my outline than the reply says.
