# Reviews
The bugs below have been fixed, and all nine questions are settled. The answers in 2, 3, 4, 8 and 9 stand. README.md and NOTES.md have today's rules for the others.

## 2027-01-08, of commit 15e1993
One small bug was found. No reply had a wrong count or departure, or a step that the machine or the pattern forbids.

Cases use merino-2417 and flat-7 from the example catalog, unless they say otherwise. Points are (height, width) in mm, and a star is `"cast_off":true`.

### Bug: a gentle, even slope can skip a row and end with a double step
- **Input:** (0,135), (168,44). It loses 28 stitches over 33 shaping rows.
- **Right answer:** single decreases throughout, ending with one on row 64 and one on row 66. NOTES.md says that "an even slope has even steps". Its exception is for steeper slopes, a *smaller* last step and a closer fit, and none of those applies.
- **What it did:** 26 single decreases, none on row 64, and a decrease of 2 on row 66. That leaves rows 65 and 66 4.38 mm off, where single steps leave them 1.67 mm off. The piece's departure is 4.38 either way.
- Two more, both in cotton-0932: (0,245), (305,30), which ends on a shaping row, and on flat-12 the increases of (0,30), (195,270). It's rare: 536 of about 745,000 straight edges that move less than a stitch for each shaping row.

### For the owner to decide
Each of these follows the rules in NOTES.md.
1. **Should a tolerance limit what's left off inside a cast-off's span?** It's settled that a bulge there gets its plan, but a notch does too, and either can be deeper than the tolerance. Give flat-12 a `max_cast_off` of 40, forbid rows 30 to 47, and send (0,200), (100,200), (100,170)\*, (110,120), (120,170), (200,170) with a tolerance of 20. It's `OK` with a departure of 20.00, and the 50 mm notch isn't knitted.
2. **Should a short line that's far over the machine's rate get a plan?** (0,200), (100,200), (106,180), (200,180) is two thirds over it, and is `OK` with a departure of 10.00. Add (104.5,185), which is on the same line, and it's `too_steep`. README.md says that points can change the verdict of a line that's at the rate "or slightly over it", because its counts are rounded. This line's counts are exact, and it passes because part of a shaping interval counts as a whole one.
3. **Should there be a limit when no tolerance is given?** (0,250), (380,250), (380,225)\*, (600,225), with rows 100 to 200 forbidden, is `OK` with its underarm 125 mm too high. The departure does say so. README.md advises a tolerance for curves and straight edges, but not for cast-offs.
4. **Should a tiny change of width be refused if it crosses a rounding tie?** With a repeat of 8, (0,119.9), (200,120), (400,119.9) is `too_steep`, even with a tolerance of 100. Yet (0,120), (400,146) is `OK`, and is knitted straight.

### What was tried
All of it was sent to the built server over UDP.
- About 230,000 drawn requests, with varied swatches, machines, patterns, cast-offs, tolerances and `both_edges`, against a separate model in exact fractions. It agreed on the counts, each cast-off's rows, the least possible departure, where that's first reached, the shortest grouping and the refusals' codes. It didn't judge the 1,200 or so `too_steep` replies that come from the rules for corners and turning back.
- 30,000 outlines drawn again with more points. No verdict changed below the machine's rate. Of 47,000 plans for edges that only widen or only narrow, none stepped the other way.
- Both sides of the limits on rows, the bed, a cast-off and the tolerance. Level steps and cast-offs at the cast-on and the top, thin spikes, and cast-offs that share a row.
- Odd numbers, nulls, repeated and misspelled fields, deep nesting, bad UTF-8, odd IDs, and datagrams that aren't requests.
- 10,000 pieces of 10,000 rows, with up to 1,000 points, padded where the server asked. The slowest took 0.15 s.
- A hundred callers repeating their requests at once, during a reload. A stop while busy, a restart, and a second server on the same port.
- A catalog that was edited, replaced, cut short, emptied, removed, misspelled or reached through a link that moved. An edit that keeps both the file's size and its time needs a SIGHUP, as the library says.

## 2027-01-08, a second review, of commit 64a6852
This one looked where the first didn't. It found no new bug in the server, and one in README.md's way of calling it. Cases are written as above.

### Still there: the double step at the end of a gentle slope
It's more common on real pieces than the first review's figure suggests. Of about 49,000 gentle raglans, at least 831 end with a double step where single steps would fit closer.
- **Input:** in cotton-0932, (0,243), (283,243), (283,231)\*, (513,116).
- **Right answer:** single decreases on rows 216 and 218, since an even slope has even steps. Rows 217 and 218 are then 2.08 mm off.
- **What it did:** no step on row 216 and a decrease of 2 on row 218, which leaves those rows 3.84 mm off.

### Bug: README.md's bash commands fail on a long request or reply
- **Input:** a sleeve with a point for each of its 160 rows, (0,120), (2.5,120.4) and so on to (400,184), sent with README.md's `printf`. That's about 6,000 bytes.
- **Right answer:** the `OK` that the same bytes get as one datagram. README.md allows 1,000 points, and gives no limit for its commands.
- **What happened:** `bad_request`, "must be JSON, but ends too soon". A request of 4,096 bytes works, and one of 4,097 doesn't. So a request that's padded as `needs_padding` asks just gets `needs_padding` again.
- Sent from a file by `cat`, a long request does arrive whole. But README.md's `head -n 1` then printed only 8,192 bytes of a 9,733-byte reply, and went on waiting.

### For the owner to decide
The first four questions are still open. Of these, all but 7 follow NOTES.md or README.md.

5. **Should two underarms of the same width lose the same stitches?** Rule 11 is there "so pieces that are linked together match", but each end of a cast-off is rounded by itself. A body's 25 mm underarm, (380,252), (380,227)\*, casts off 8, and its sleeve's, (430,190), (430,165)\*, casts off 7. Of the whole widths from 150 to 299 mm, half get 7 and half get 8. With a repeat of 8, 250 to 225 casts off 8, and 172 to 147 casts off nothing. All are `OK`, and README.md doesn't warn of it.
6. **Should one stitch between two cast-offs get a neckline refused?** (0,171), (479,171), (489,141)\*, (493,138), (500,130)\*, (580,104) is `too_steep` from 489 to 493 mm, with 1 needed and 0 possible, even with a tolerance of 100. That line is too gentle to be marked. Without the second mark the piece is `OK` and 4.29 mm off, which the reply doesn't hint at. This refused 297 of about 2,050 round necks of 24 lines, measured to the millimetre and marked wherever a mark is allowed. It refused none that were measured to a hundredth.
7. **May a gentle slope open with a double step after a cast-off?** (0,279), (258,279), (258,255)\*, (512,134) decreases 2 on row 106, none on row 108, and then one at a time. NOTES.md allows a larger opening step only on a steeper slope. But rows 107 and 108 are 1.67 mm off this way, and 4.05 mm with single steps, so it may be the note that's too strict. The piece's departure is 5.01 either way. About 1,700 of the 49,000 raglans open with a double step though single steps give the same departure.
8. **With a tolerance, should `too_steep` name the slope that has to change?** (0,100), (50,130), (300,130), (320,150), (400,150), with rows 1 to 20 forbidden and a tolerance of 100, blames the cuff, from 0 to 50 mm. The tolerance excuses the cuff, and the trouble is from 300 to 320 mm: with 340 in place of 320, it's `OK`.
9. **Should a workstation be told that the catalog is out of date?** In one edit, correct merino-2417's washed width to 180 and mistype cotton-0932's as 214.555. Half of README.md's sleeve is still `OK` with a cast-on of 36, where the corrected swatch needs 40. Only the server's log says that the edit was refused.

### What was tried
All of it was sent to the built server over UDP.
- The rules for corners and turning back, which the first review's model didn't judge. About 170,000 short, jagged outlines, with varied swatches, machines and forbidden rows, went against a separate model of those rules in exact fractions. It agreed on every verdict, on the shortfall of each steep slope, and on which slope was named in the 7,600 or so that ran out of rows by turning back. Every point was a clear corner, and none was marked.
- About 360,000 raglans, bodies, sleeves and shaped waists of ordinary sizes, looking for double steps and steps the wrong way on their gentle slopes. Each one found was a double step at a slope's start or end, in a piece with a cast-off. Another 49,000 raglans were compared with their plans on a machine that decreases only one at a time.
- 30,000 round necks of 6 to 200 lines, measured to a millimetre, a tenth and a hundredth. No plan stepped outward, or was as much as 8 mm off.
- A search for the slowest request of up to 10,000 rows, with slopes at the machine's rate, rows forbidden at intervals and a large tolerance. The slowest took 1.6 s, with three searches running at once. A comment in src/main.stet says about 200 ms.
- Field names and numbers of thousands of characters, whose errors stay short. Exponents, numbers in quotes, a byte-order mark, a trailing CRLF or NUL, two requests in one datagram, and a batch name with an accent and quotes.
