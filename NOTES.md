# Notes

## Rules that must always hold
These hold with or without strata, and whatever I correct. README.md explains the words.

1. **Layouts.** A layout has just the neighbors that I described, and they're mutual.
2. **Strata.** Every unit of the layout is in just the stratum that I described, and each stratum's sample has at least 2 units, or else all of them. Otherwise I'm refused, and told which unit or stratum is at fault.
3. **The draw.** A plan that can't start is refused before any of my random numbers is used. Otherwise each stratum gets as many starting units as I asked for, and if my numbers are fair, every such sample is equally likely.
4. **Requests.** I'm never asked for the same unit twice, or for more units than my budget allows. While there's budget left and a needed unit hasn't been requested, I'm asked for one.
5. **What's cut off.** A unit is *needed* if it's a starting unit, or a chain of hits leads from the starting sample to one of its neighbors. Any other is *cut off*.
   - I'm only asked for units that are needed, and my result is incomplete exactly when one of those has no value.
   - My estimate counts just the starting units and the hits that are needed, once each. Each of their patches is one whole cluster, with the sum of its values, whatever boundaries it crosses.
   - A unit that's cut off keeps any value, is still a hit if that meets the threshold, and stays charged to my budget if it was requested. If it's out, it stays awaited and I can record it. If it's needed again, it's like any other unit.
6. **Corrections.** A recorded value changes only when I correct it, and from then on every lookup and result uses the new one. A correction isn't a request, and uses none of my budget. It's refused just when the unit has no value or the new one isn't finite, and then it names the unit and changes nothing. Once my values are right and the survey is complete, its clusters and figures are those of a survey with the same start and no slip, in whatever order I corrected them.
7. **No bias.** Averaged over all starting samples, the total and each stratum's total are the true ones, and each estimate of a variance, before any fallback, is the true variance.
8. **Negative variances.** One that's negative by more than rounding is never reported as a standard error of 0. With strata, it gives a fallback that's marked as one, and neither stops the survey nor changes a total.
9. **A stratum's figure.** It counts only its own units' values, and the strata add up to the whole, apart from rounding. A single stratum gives the same sample and figures as no strata.
10. **Sharing.** However a layout or strata were made, a survey doesn't pay again in time or memory for all of their units, pairs or ranges. It copies at most 20,000 pairs and 10,000 ranges, so that a layout or strata of up to that size can be a constant.
11. **What's awaited.** The list is in the order of the requests, and its time depends only on how many units are out.

## Other rules
- A unit that's listed as its own neighbor, or a neighbor that's listed twice, is accepted and changes nothing.
- A range whose last unit is before its first has no units, so it's accepted and changes nothing.
- A unit that's in two ranges of the same stratum is refused as covered twice.
- The same random numbers give the same sample however the strata were described: by a list, or by ranges in any order.
- A unit that's cut off before it's requested loses its turn. If it's needed again, it's requested after those that are already waiting.
