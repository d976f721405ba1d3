# Reviews

## 2027-01-08, of commit 15e1993
One small bug was found. No reply had a wrong count or departure, or a step that the machine or the pattern forbids.

Cases use merino-2417 and flat-7 from the example catalog, unless they say otherwise. Points are (height, width) in mm, and a star is `"cast_off":true`.

### Bug: a gentle, even slope can skip a row and end with a double step
- **Input:** (0,135), (168,44). It loses 28 stitches over 33 shaping rows.
- **Right answer:** single decreases throughout, ending with one on row 64 and one on row 66. NOTES.md says that "an even slope has even steps". Its exception is for steeper slopes, a *smaller* last step and a closer fit, and none of those applies.
- **What it did:** 26 single decreases, none on row 64, and a decrease of 2 on row 66. That leaves rows 65 and 66 4.38 mm off, where single steps leave them 1.67 mm off. The piece's departure is 4.38 either way.
- Two more, both in cotton-0932: (0,245), (305,30), which ends on a shaping row, and on flat-12 the increases of (0,30), (195,270). It's rare: 536 of about 745,000 straight edges that move less than a stitch for each shaping row.

### For the owner to decide
Each of these follows the rules in NOTES.md.
1. **Should a tolerance limit what's left off inside a cast-off's span?** It's settled that a bulge there gets its plan, but a notch does too, and either can be deeper than the tolerance. Give flat-12 a `max_cast_off` of 40, forbid rows 30 to 47, and send (0,200), (100,200), (100,170)\*, (110,120), (120,170), (200,170) with a tolerance of 20. It's `OK` with a departure of 20.00, and the 50 mm notch isn't knitted.
2. **Should a short line that's far over the machine's rate get a plan?** (0,200), (100,200), (106,180), (200,180) is two thirds over it, and is `OK` with a departure of 10.00. Add (104.5,185), which is on the same line, and it's `too_steep`. README.md says that points can change the verdict of a line that's at the rate "or slightly over it", because its counts are rounded. This line's counts are exact, and it passes because part of a shaping interval counts as a whole one.
3. **Should there be a limit when no tolerance is given?** (0,250), (380,250), (380,225)\*, (600,225), with rows 100 to 200 forbidden, is `OK` with its underarm 125 mm too high. The departure does say so. README.md advises a tolerance for curves and straight edges, but not for cast-offs.
4. **Should a tiny change of width be refused if it crosses a rounding tie?** With a repeat of 8, (0,119.9), (200,120), (400,119.9) is `too_steep`, even with a tolerance of 100. Yet (0,120), (400,146) is `OK`, and is knitted straight.

### What was tried
All of it was sent to the built server over UDP.
- About 230,000 drawn requests, with varied swatches, machines, patterns, cast-offs, tolerances and `both_edges`, against a separate model in exact fractions. It agreed on the counts, each cast-off's rows, the least possible departure, where that's first reached, the shortest grouping and the refusals' codes. It didn't judge the 1,200 or so `too_steep` replies that come from the rules for corners and turning back.
- 30,000 outlines drawn again with more points. No verdict changed below the machine's rate. Of 47,000 plans for edges that only widen or only narrow, none stepped the other way.
- Both sides of the limits on rows, the bed, a cast-off and the tolerance. Level steps and cast-offs at the cast-on and the top, thin spikes, and cast-offs that share a row.
- Odd numbers, nulls, repeated and misspelled fields, deep nesting, bad UTF-8, odd IDs, and datagrams that aren't requests.
- 10,000 pieces of 10,000 rows, with up to 1,000 points, padded where the server asked. The slowest took 0.15 s.
- A hundred callers repeating their requests at once, during a reload. A stop while busy, a restart, and a second server on the same port.
- A catalog that was edited, replaced, cut short, emptied, removed, misspelled or reached through a link that moved. An edit that keeps both the file's size and its time needs a SIGHUP, as the library says.
