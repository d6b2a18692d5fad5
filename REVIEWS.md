# Reviews

## 2027-01-09, at c049dfc
I found no wrong figure, lost value or panic, and one call that's far too slow.

### Bugs
1. **A survey that calls `awaited()` at each step takes minutes.** This keeps 8 units out at once, from a draw of 200,000 units on a line of 10 million, with a threshold of 1:

   ```stet
   var out = Deque<Int>()
   loop {
     if survey.awaited().size < 8 and survey.request() is some(unit) {
       out.push_back(unit)
     } else {
       oldest = out.pop_front() else break
       survey.record(oldest, 0.0)
     }
   }
   ```

   It should take about a second at most. No answer lists more than 8 units, README.md offers `awaited()` as the way to see what's out, and it gives no cost for that call among the others. With `out.size` in its place, the loop takes 15 ms. As written it took 9 minutes, and 26 s for 50,000 units, on a machine that had other work. On an idle one, a single call for each unit took 0.4 s for 10,000 units, 7 s for 40,000 and 52 s for 100,000.

### For the owner to decide
These are deliberate, and come from the open question in NOTES.md. The ticket allows a correction to any finite value at any point, and each of these refuses one. All are on a line of 10 with a threshold of 1.
1. **A refused correction can end in a complete result with the wrong value.** The start is 3 and 6, and units 4, 5 and 6 really hold 9, 2 and 5. While 6 is out, the 9 goes on the wrong line: 3 is recorded as 9, and 2 and 4 as 0. Correcting 3 to 0 is accepted, but correcting 4 to 9 is refused as `:is_cut_off`. The survey goes on to find 6 and 5, doesn't ask about 4 again, and is complete at 18.53 ± 14.62. The right result is 30 ± 20.49. README.md says to repeat the correction, which works, but nothing tells the user when to.
2. **A false hit that led to a real one can't be corrected.** The start is 0, 3 and 7, with 3 recorded as 6 and 4 as 4. Correcting 3 to 0 is refused as `:cuts_off_hit`, and the result stays complete at 18.75 ± 12.81. The right result is 0 ± 0, which takes a new survey.
3. **A false hit can't be corrected while its neighbor is out.** With that start, record 3 as 6 and request 2. Correcting 3 to 0 is refused as `:cuts_off_awaited`. The user has to measure a unit that isn't needed, and if it can't be measured, make up a value or start again.

### What I tried
All of it was through a separate program that added the package.
- 20,000 random small surveys, with and without strata, against an independent model in exact fractions. They had every kind of layout, empty strata, negative values, ties with the threshold, infinite thresholds and scales from 1e-290 to 1e290. Requests, answers, corrections and budget raises came in any order, 1.5 million steps in all. Every answer agreed, including 197 fallbacks.
- 600 surveys with strata or populations of up to 1e16 units, against the same fractions, and 30,000 built so that the variance's terms cancel. None reached the panic for a negative variance.
- Layouts of 0, 1 and 2^56 units, and values from 5e-324 to 1.7e308.
- Times for unit numbers spaced by powers of two, a unit with a million neighbors, a reach of 10,000, speckled strata and 500,000 strata. None took over 4 s, and the two corrections that I timed took less than the result.
- README.md's examples and the demo, which print what it says.

## 2027-01-09, a second look, at f0eec55
I found two more bugs, and no wrong total or lost value. Those above are still open.

### Bugs
1. **Each survey of a layout from pairs costs as much time and memory as the whole layout.** This repeats a design, as you would to choose a sample size. `layout` is made once by `Layout.from_pairs`, from the sides of a grid of 1000 by 1000:

   ```stet
   for _ in 0..5000 {
     var survey = Survey.draw(layout, 500, Plan { threshold: 1.0 }, n => rng.below(n))
     survey.run(unit => if unit % 100 < 3 and unit / 1000 % 100 < 3 { 2.0 } else { 0.0 })
     if survey.outcome() is :complete(found) { sum += found.total }
   }
   ```

   It should take about a second, since each survey needs about 510 units, and README.md says that memory depends on those "and not on the size of the population". With `Layout.grid(1000, 1000)` it takes 0.3 s. From pairs it gave the same mean total and count of requests in 315 s. Keeping 30 surveys of 500 units, such as one for each species, took 4.4 GB, against 0.3 GB for one, and 1 MB for 30 on the grid. Strata do it too: with two speckled ones from `Strata.from_list` on the grid, 5000 surveys took 22 s.

2. **README.md's way of starting again overspends the budget.** On `Layout.line(1000, reach: 100)`, the threshold is 1, the start is 600 and 499, and the budget is 202. Units 499 and 650 hold 4, the rest hold 0, and 600 is mistyped as 6. `run` spends the budget on the start and units 500 to 700, and correcting 600 to 0 is refused as `:cuts_off_hit`. Start again as README.md shows, and take the 100 units that were cut off (601 to 700) off the budget as it says, which leaves 102.

   Nothing new should be measured, since all 202 were spent, and the result should need just 399 to 498. Instead the new survey measured those 100, making 302 in all, with no warning. It then came out incomplete, and listed 500 to 599 as unmeasured, though each had been measured. A small case is a line of 10 with a start of 6 and 4, a budget of 4, hits at 4 and 7, and 6 mistyped: it measures 5 units. This happened in 762 of 30,130 random small surveys with a budget and a refused correction.

### For the owner to decide
README.md names each of these, or the cost behind it. The threshold is 1 unless it's given.
1. **A variance that's really negative can show as ± 0, and not as a fallback.** On a line of 10,001,000, stratum 0 is the first 1000 units, and the start is 0, 900, 2000 and 3000. Units 400 to 1049, 2000, 3000 and 3001 hold 1, and the rest 0. Stratum 1 gives 10,000,060 ± 0. Its exact variance is -565, and rounding moved the whole's by just 0.004, so rule 11 asks for a fallback, of 7,071,067. But that's inside the limit in README.md's last line. Such a sample is very unlikely.
2. **A variance of -1e-35 turns a nearly exact figure into a wide fallback.** On a line of 2000 with two equal strata and a threshold of 2, units 0 to 998 hold 1, 999 to 1499 hold 2, and the rest 0. The start is every 50th unit from 0 to 950, and every 10th from 1000. The whole and stratum 1 have a standard error of 6e-14, but stratum 0, their difference, gives 1002 ± 221 as a fallback. It really has 1001.
3. **Calling `run` again doesn't retry a failed measurement.** With a start of 0, 3 and 7, and measuring that fails once at 3, each later `run` succeeds without asking about 3, and the result stays incomplete. A loop that runs until it's complete would never end.
4. **A long reach is costly, whatever the budget.** One hit with a reach of 50 million and a budget of 10 took 21 s and 5 GB. With no budget, 100,000 hits with a reach of 100,000 took 6 minutes, for 300,001 requests.
5. **Raising the budget by just what's missing is slow on a line.** Calling `outcome`, raising the budget by the size of `unmeasured` and running, until it's complete, took 3 s for a patch of 10,000 units and 5 minutes for one of 100,000. README.md doesn't say that `outcome` is too slow to call that often.

### What I tried
All of it was through programs that I didn't commit.
- 2500 surveys against the textbook's sums in 90 digits. Half had strata, and the rest had both a sample of over 40 and a cluster of over 8, which the tests of the variance's sign leave out. Some had values chosen to make the variance least. None panicked, and no variance was negative without strata. Totals were right to 5e-16, and standard errors to 3e-8 of the total. Four of the 6271 figures stood out, and led to the first two cases for the owner.
- The package before corrections (571c80b) against today's, on 40,000 random surveys, half with strata. They printed the same samples, clusters and figures. The large scripts took the same memory, and time within about 10% on a busy machine.
- 120,000 stratified draws of six known populations. In each, the stratum that I checked averaged to about its true total.
- Starting again with the same plan always gave the result of a survey with no slip.
- Eight ways for a caller to change or reach a survey's insides, none of which builds.
- A program that adds the package, under `stet run`, `stet test` and `stet release`, with a patch of 200,000 units and a correction. Each passed within 3 s.
