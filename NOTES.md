# Notes

## Open questions
- **What is an overlap?** The spec doesn't define it. Here, it's one pair of rivals who run the same
  sequence of checkpoints, in the same direction, on the same stage. Every such sequence counts
  alike, since a plan has no distances or times. That includes those that no fork can change.
- **Is a swap that changes nothing worth keeping?** The spec asks for swaps that reduce sharing. One
  that leaves the overlap equal is kept too, because it can open the way to one that lowers it.

## Rules that must always hold
1. Every team runs exactly the same collection of legs, counting repeats.
2. The reported overlap equals a fresh count from the printed courses.
3. A swap that is tried and rejected leaves every count as it was.
4. Balancing never makes the overlap worse.
5. A count that falls to zero leaves nothing behind in the table, and hides no other count.
6. A plan whose forks can't be shared out fairly is refused, and no course is printed.
