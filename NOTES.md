# Notes

## Open questions
- **Is there one project, or several?** SPEC.md only speaks of "project members". One database is one project, and each member sees all of its sites.
- **What if one of a site's traps fails while another works?** The night counts once, with the catch of the traps that worked. The failed trap adds nothing, not even to `trap_nights`.
- **Which accumulation curve?** The collector's curve, in date order, with a point for each night. It isn't smoothed by rarefaction.
- **Which bias-corrected Chao1?** `S + f1(f1 - 1) / (2(f2 + 1))`, with a 95% interval. Some programs multiply the second term by `(n - 1) / n`, and so give slightly less for a small catch.

## Rules that must always hold
1. A failed night adds nothing to any estimate, to any point on the curve or to the count of nights. It's never read as a night with no catch.
2. The Chao1 estimate is never below the number of species observed.
3. The curve never decreases, and its last point is the number of species observed.
4. A second upload for the same trap and night replaces the first, and is never added to it.
5. Once an upload has been accepted, nobody is shown results from before it.
6. A controller's key uploads for its own trap and does nothing else, and only the project's members see the data.
