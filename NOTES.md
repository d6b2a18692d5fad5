# Notes

## Open questions about the spec
- **May a hit be left out of the estimate, so that every correction can be accepted?** The ticket allows any finite value, but some corrections would leave a hit that no starting unit leads to. Say that I start at unit 3, record it as 6, find a 4 at unit 4, and then correct unit 3 to 0. Counting unit 4 would bias the total (rule 6), and leaving it out would break rule 8. The rules outrank the ticket, so just those corrections are refused (rule 20). One that would cut off a unit that's still out is refused until that unit is recorded, since it may be such a hit. If rule 8 only covered the hits that a starting unit leads to, they could all be accepted, and the figures would be those of a survey with no slip.

## Rules that must always hold
These hold with or without strata.
1. I'm never asked for the same unit twice.
2. I'm only asked for a unit that's in the starting sample, or next to one that met the threshold.
3. A unit below the threshold counts toward my estimate only if it was in the starting sample, and no unit counts twice.
4. My result is called incomplete exactly when a starting unit isn't measured or a patch that was found is open, whatever the values.
5. I'm never asked for more units than my budget allows.
6. Averaged over all starting samples, the total and each stratum's total are the true ones, and each estimate of a variance, before any fallback, is the true variance.
7. Each stratum gets as many starting units as I asked for, and if my random numbers are fair, every such sample is equally likely.
8. Every hit and every starting unit counts toward my estimate, and each patch counts as one whole cluster, with the sum of its values, whatever boundaries it crosses.
9. While there's budget left and a needed unit hasn't been requested, I'm asked for one.
10. A layout has just the neighbors that I described, and they're mutual.
11. A variance that's negative by more than rounding is never reported as a standard error of 0. With strata, it gives a fallback that's marked as one, and neither stops the survey nor changes a total.
12. A plan that can't start is refused before any of my random numbers is used.
13. Every unit of the layout is in just the stratum that I described. Otherwise I'm refused, and told of a unit that's at fault.
14. A stratum's sample has at least 2 units, or else all of them. Otherwise I'm refused, and told which stratum.
15. A stratum's total counts only its own units' values, and the strata add up to the whole, apart from rounding.
16. A single stratum gives the same sample and the same figures as no strata.
17. A recorded value changes only when I correct it, and from then on every lookup and result uses the right value.
18. A correction isn't a request, and uses none of my budget.
19. A correction that's refused changes nothing, and names the unit.
20. A correction is refused just when the unit has no recorded value, the value isn't finite, or it would leave a hit, or a unit that's still out, with no chain of hits leading to it from the starting sample. A unit that's out might come back as a hit.

## Other rules
- A unit that's listed as its own neighbor, or a neighbor that's listed twice, is accepted and changes nothing.
- A range whose last unit is before its first has no units, so it's accepted and changes nothing.
- A unit that's in two ranges of the same stratum is refused as covered twice.
- The same random numbers give the same sample however the strata were described: by a list, or by ranges in any order.
- When a correction leaves a unit unneeded, it isn't requested. If it has a value already, it keeps that value and stays charged to my budget, and isn't requested again if it's needed later.
