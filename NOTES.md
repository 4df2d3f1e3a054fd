# Notes

## Open questions
- **What makes a marker "available"?** Here every marker is, unless the table or the technician
  says that the lab can't run it. One that already has a result counts as available.
- **Does a blank separate two varieties?** Here it doesn't, since nobody knows what is behind it.
  So A may be inseparable from B, and B from C, while A and C differ. Each variety is therefore
  reported with its own look-alikes, and not in a group that would also tie A to C.
- **Does case matter in a marker's value?** Here it does, since `R` and `r` are often different
  alleles. A table that has both `Red` and `red` offers them as two results.

## Rules that must always hold
1. A blank in the reference table never eliminates a variety.
2. The order in which I enter my results never changes the candidates.
3. Varieties that no available marker can separate are reported together, and none of them is
   named the winner.
4. One mistaken result never loses the true variety. At worst it becomes a near miss.
5. The test at the top of the list is one that I can run and haven't, and no other divides the
   survivors better for its cost.
6. A marker that's shown as separating two varieties really does, and none that does is left out.
