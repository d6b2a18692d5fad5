# Notes

## Open questions about the spec
- **Which estimator?** The spec asks for weighted clusters that allow for big patches being easier to hit. That's read as Thompson's (1990) Horvitz-Thompson estimator, with a starting sample drawn without replacement.
- **What does an incomplete result hold?** It lists the units that are still needed. Once the starting sample is measured, it also has a provisional estimate, which treats each open patch as if it ended where the measuring did. That one may be biased, and is left out if it overflows.
- **Should a budget limit memory too?** It doesn't, because that list can be far longer than the budget when a hit has millions of neighbors. With a `reach` of 50 million and a budget of 10, one hit takes 2.5 GB or more, and a far longer reach would run out of memory. Limiting it would mean cutting the list short, or giving it on demand, and either would change what callers get.
- **Does a long reach have to be fast?** Each hit's neighbors are gone through one by one, so 40,000 hits that all neighbor each other take about 25 s. Keeping a line's neighbors as ranges would make that linear, but lines would then need their own search for patches, and their own proofs.
- **May neighbors be one-way?** No. A patch's chance of being hit couldn't then be worked out from what was measured, so such lists are refused.

## Rules that must always hold
1. I'm never asked for the same unit twice.
2. I'm only asked for a unit that's in the starting sample, or next to one that met the threshold.
3. A unit below the threshold counts toward my estimate only if it was in the starting sample, and no unit counts twice.
4. My result is called incomplete exactly when a starting unit isn't measured or a patch that was found is open, whatever the values.
5. I'm never asked for more units than my budget allows.
6. Averaged over all starting samples, the estimate is the true total, and the squared standard error is the estimate's true variance.
7. If my random numbers are fair, every starting sample is equally likely.
8. Every hit and every starting unit counts toward my estimate, and each patch counts as one whole cluster, with the sum of its values.
9. While there's budget left and a needed unit hasn't been requested, I'm asked for one.
10. A layout has just the neighbors that I described, and they're mutual.
11. A variance that's negative by more than rounding is never reported as a standard error of 0.
12. A plan that can't start is refused before any of my random numbers is used.

## Other rules
- A unit that's listed as its own neighbor, or a neighbor that's listed twice, is accepted and changes nothing.
