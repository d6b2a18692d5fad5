# Notes

## Open questions about the spec
- **Should a large layout from pairs or lists, or large strata, be allowed in a `const`?** Every program that builds is meant to go on building, and no survey is meant to pay for all of a layout or strata. Those clash, since Stet can only share a value by a `Frozen`, and a constant can't hold one. So a layout of up to 20,000 pairs, or strata of up to 10,000 ranges, is copied for each survey, in up to about 15 µs, and can be a constant. A larger one is shared, and a program that had it in a constant has to make it at run time. Raising those limits would allow larger constants, and make each survey of that size copy more.

## Rules that must always hold
These hold with or without strata, and whatever I correct. A unit is *cut off* when it isn't a starting unit, and no chain of hits leads from the starting sample to one of its neighbors.
1. I'm never asked for the same unit twice.
2. I'm only asked for a unit that's in the starting sample, or next to one that met the threshold, and never for one that's cut off.
3. A unit below the threshold counts toward my estimate only if it was in the starting sample, and no unit counts twice.
4. My result is called incomplete exactly when a starting unit isn't measured or a patch with a starting unit is open, whatever the values. A unit that's cut off never makes it incomplete.
5. I'm never asked for more units than my budget allows.
6. Averaged over all starting samples, the total and each stratum's total are the true ones, and each estimate of a variance, before any fallback, is the true variance.
7. Each stratum gets as many starting units as I asked for, and if my random numbers are fair, every such sample is equally likely.
8. Every starting unit and every hit that isn't cut off counts toward my estimate, and each of their patches counts as one whole cluster, with the sum of its values, whatever boundaries it crosses.
9. While there's budget left and a needed unit hasn't been requested, I'm asked for one.
10. A layout has just the neighbors that I described, and they're mutual.
11. A variance that's negative by more than rounding is never reported as a standard error of 0. With strata, it gives a fallback that's marked as one, and neither stops the survey nor changes a total.
12. A plan that can't start is refused before any of my random numbers is used.
13. Every unit of the layout is in just the stratum that I described. Otherwise I'm refused, and told of a unit that's at fault.
14. A stratum's sample has at least 2 units, or else all of them. Otherwise I'm refused, and told which stratum.
15. A stratum's total counts only its own units' values, and the strata add up to the whole, apart from rounding.
16. A single stratum gives the same sample and the same figures as no strata.
17. A recorded value changes only when I correct it, and from then on every lookup and result uses the right value.
18. A correction isn't a request, and uses none of my budget.
19. A correction that's refused changes nothing, and names the unit.
20. A correction is refused just when the unit has no recorded value, or the value isn't finite.
21. A unit that's cut off is in no cluster or figure, and causes no request. It keeps any value, is still a hit if that meets the threshold, and stays charged to my budget if it was requested. If it's out, it stays awaited and I can record it. If something leads to it again, it counts as any other unit does.
22. Once my values are right and the survey is complete, its clusters and figures are those of a survey with the same start and no slip, whatever I corrected and in whatever order.
23. However a layout or strata were made, a survey doesn't pay again in time or memory for all of their units, pairs or ranges, beyond the small copy above.
24. The list of what's awaited is in the order of the requests, and its time depends only on how many units are out.

## Other rules
- A unit that's listed as its own neighbor, or a neighbor that's listed twice, is accepted and changes nothing.
- A range whose last unit is before its first has no units, so it's accepted and changes nothing.
- A unit that's in two ranges of the same stratum is refused as covered twice.
- The same random numbers give the same sample however the strata were described: by a list, or by ranges in any order.
- A unit that's cut off before it's requested loses its turn. If it's needed again, it's requested after those that are already waiting.
