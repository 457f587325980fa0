# Reviews

## 2027-01-09, at f09d263
**No bug found.**

What I tried, from an app that imports the package:
- 1.7 million random calls on 3,000 tables, against a separate model that scans every order and
  walks all six stop sequences. Every answer matched, in an optimized build and a development one.
  They covered full tables, many ties, times out of order, repeated ids, putting off, the map's
  corners, the clock's ends, radii from 0 to the largest, and the longest hold, pace and length.
- About 350 timed loads of up to 200,000 orders: grids, lines and mirrored trips at many steps and
  radii, one shared drop-off, and ids in steps such as 1,000 and 2^32. None was slow.
- README.md's three examples, its memory for each order (149 to 167 bytes), its times for shuffled
  loads and colliding ids, and printing and saving orders and settings. All are as it says.

### For the owner to decide
These are known gaps, and not bugs. I ran each one. The first three use the ticket's settings, its
orders A and B, and seconds.
1. **Putting off stops at the last start** (the open question in NOTES.md). A, promised for 1060, is
   added at 0 and put off by 60, twice. Both answers are 50, where the ticket's words give 110 and
   170. An app that puts orders off until `next_due()` is in the future would loop forever, unless
   it reads the answer. Lifting this limit alone wouldn't let A pair after 50, since every route
   would break its promise.
2. **A saved order loses its promise, with no warning.** That A, saved as JSON, read back and added
   at 0, pairs with B at 90 and is dropped off at 1110, which is 50 late. A `promised` key in the
   JSON is ignored too. You accepted this rule, and README.md says to save wall-clock times as well.
3. **Two orders that could share may both leave alone.** A is added at 0, and B at 120, before A is
   released. A is then put off by 500. They'd save 900, but they never pair. The ticket asks for
   this. An app avoids it by putting off due orders before it adds new ones.
4. **A pile of promised orders is three or four times slower than README.md says.** With 47,000 on
   one trip, whose promises keep them apart, an `add` takes 2.9 ms, and filling the table takes
   71 s. README.md gives "most of a millisecond", which holds for a pile with no times (0.9 ms). You
   accepted the limit for piles before orders had promises.
