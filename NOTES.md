# Notes

## Open questions about the spec
- Does a report cost battery, as a mixture does? Here it does: every packet that a car sends counts
  against its budget, which is the stricter reading.
- Is the budget for each version, or for the whole stay in the lot? Here it's for the whole stay, so
  a car that spent it on one version can't pass on the next.
- Should a car finish an old version once it hears of a newer one? Here it drops the old one at once.

## Rules that must always hold
1. An update that a car decodes matches the original byte for byte.
2. A car stores a mixture only if it can't build it from those it holds, and it stores every such
   mixture of the version that it's collecting.
3. Blocks from different versions are never mixed.
4. No car exceeds its transmission budget.
5. A car sends a mixture only if a neighbor appears to lack it.
6. The report accounts for every car and every transmission, and the same inputs give the same report.
