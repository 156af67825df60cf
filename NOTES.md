# Notes

## Open questions about the spec
- **Does a cell that was only partly cut count in full?** Here it counts for just the square metres
  that were cut, each of them once. Whole cells would overstate the area at every edge of the field.
- **Does ground count as harvested if its reading was discarded?** Here it does if the combine was
  cutting there, since that grain went over the scale too. It doesn't in a turn, or with no grain.
- **Can a reading be restored after the batch is accepted?** Here it can, once the manager reopens
  the batch. That withdraws the grid until the batch is accepted again.
- **Should each machine be scaled by itself?** Here one factor scales the whole batch, as a truck
  may hold grain from several. So two sensors that disagree leave stripes in the grid.

## Rules that must always hold
1. The cells of a grid add up to exactly what my trucks weighed, at the standard moisture, in whole
   kilograms.
2. No ground counts twice toward my harvested area, however many machines crossed it.
3. No reading vanishes. Each one is used, or is discarded with a reason, and I can restore it.
4. I accept what I previewed, and it stays that way until I reopen it.
5. Only my farm's people see its data. Operators only supply logs, and a manager decides the rest.
