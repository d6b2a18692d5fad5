# Reviews

## 2027-01-09, at c049dfc
I found no wrong figure, lost value or panic, and one call that's far too slow.

### Bugs
1. **A survey that calls `awaited()` at each step takes minutes.** This keeps 8 units out at once, from a draw of 200,000 units on a line of 10 million, with a threshold of 1:

   ```stet
   var out = Deque<Int>()
   loop {
     if survey.awaited().size < 8 and survey.request() is some(unit) {
       out.push_back(unit)
     } else {
       oldest = out.pop_front() else break
       survey.record(oldest, 0.0)
     }
   }
   ```

   It should take about a second at most. No answer lists more than 8 units, README.md offers `awaited()` as the way to see what's out, and it gives no cost for that call among the others. With `out.size` in its place, the loop takes 15 ms. As written it took 9 minutes, and 26 s for 50,000 units, on a machine that had other work. On an idle one, a single call for each unit took 0.4 s for 10,000 units, 7 s for 40,000 and 52 s for 100,000.

### For the owner to decide
These are deliberate, and come from the open question in NOTES.md. The ticket allows a correction to any finite value at any point, and each of these refuses one. All are on a line of 10 with a threshold of 1.
1. **A refused correction can end in a complete result with the wrong value.** The start is 3 and 6, and units 4, 5 and 6 really hold 9, 2 and 5. While 6 is out, the 9 goes on the wrong line: 3 is recorded as 9, and 2 and 4 as 0. Correcting 3 to 0 is accepted, but correcting 4 to 9 is refused as `:is_cut_off`. The survey goes on to find 6 and 5, doesn't ask about 4 again, and is complete at 18.53 ± 14.62. The right result is 30 ± 20.49. README.md says to repeat the correction, which works, but nothing tells the user when to.
2. **A false hit that led to a real one can't be corrected.** The start is 0, 3 and 7, with 3 recorded as 6 and 4 as 4. Correcting 3 to 0 is refused as `:cuts_off_hit`, and the result stays complete at 18.75 ± 12.81. The right result is 0 ± 0, which takes a new survey.
3. **A false hit can't be corrected while its neighbor is out.** With that start, record 3 as 6 and request 2. Correcting 3 to 0 is refused as `:cuts_off_awaited`. The user has to measure a unit that isn't needed, and if it can't be measured, make up a value or start again.

### What I tried
All of it was through a separate program that added the package.
- 20,000 random small surveys, with and without strata, against an independent model in exact fractions. They had every kind of layout, empty strata, negative values, ties with the threshold, infinite thresholds and scales from 1e-290 to 1e290. Requests, answers, corrections and budget raises came in any order, 1.5 million steps in all. Every answer agreed, including 197 fallbacks.
- 600 surveys with strata or populations of up to 1e16 units, against the same fractions, and 30,000 built so that the variance's terms cancel. None reached the panic for a negative variance.
- Layouts of 0, 1 and 2^56 units, and values from 5e-324 to 1.7e308.
- Times for unit numbers spaced by powers of two, a unit with a million neighbors, a reach of 10,000, speckled strata and 500,000 strata. None took over 4 s, and the two corrections that I timed took less than the result.
- README.md's examples and the demo, which print what it says.
