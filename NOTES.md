# Notes

## Rules that must always hold
1. Every printed team runs exactly the same collection of legs, counting repeats, whatever a `--keep`
   file holds. Balancing, in any of its steps, never changes those legs or makes the overlap worse.
2. A plan whose forks can't be shared out fairly is refused, and no course is printed.
3. The reported overlap, and the pairs on identical courses, equal a fresh count from the printed
   courses.
4. A swap that is tried and rejected leaves every count as it was.
5. A count that falls to zero leaves nothing behind in the table, and hides no other count.
6. The output depends only on the plan, the options and any `--keep` file. It's that of trying each
   swap in order, however many cores there are, and whether or not swaps are screened first.
7. A length that's accepted gives every course on a forked stage at least one sequence.
8. A team with course lines anywhere in a `--keep` file never gets other branches or checkpoints,
   whatever the options.
9. Any report that the program prints can be kept with the same plan, and then gives the same courses.
10. A `--keep` file is never written, and a wrong one prints no course.
11. A late entry that takes over has exactly the withdrawn team's courses, whatever the options, and
    those maps go to no other team.
12. Every `replace` line in a `--keep` run gives a `Replaced` line, a warning or a refusal.
13. On a stage that visits a fork a whole multiple of its branches, every newly drawn runner runs each
    branch equally often. A kept team or a takeover needn't, since rules 8 and 11 come first.

## Other rules
### The plan
- A name is one word, and its case matters. It can't be `-`, or contain `|`, `:`, `#` or a control
  character. Checkpoints may be declared on several lines, and needn't be visited.
- A leg has a direction, and can't go from a checkpoint to itself.
- A stage starts and ends with a checkpoint. Forks can't be adjacent or nested, and a fork that no
  stage visits is refused.
- A relay in which checkpoints are passed 2^32 times or more is refused, since counts have 32 bits.
- A bib is written in digits alone. Leading zeros are dropped, so `007` is bib 7, and `5-5` is bib 5.
- A repeated bib is reported on the line that repeats it. If a range repeats several, the lowest is named.
- A malformed `replace` line, or a bib in two of them, is reported as it's read. Whether their bibs are
  entered is checked after the rest of the plan, line by line.

### The options
- A sequence has to fit in 64 bits, so `--length` can be up to 8 with 256 checkpoints, and up to 4
  with 65,536.
- A stage's shortest course, which also limits `--length`, has the stage's own checkpoints, repeats
  included, and the shortest branch at every visit. Even the default length may be refused.
- The refusal of a length gives the lowest limit. In a tie it names a stage and not the 64 bits, and
  the first stage.
- A repeated option, other than `--keep`, takes its last value. A second `--keep` is refused before the
  plan is read.

### The overlap and the draw
- Rivals share a sequence only if they run it in the same direction. Every sequence counts alike,
  including those that no fork can change.
- If a runner passes a sequence twice, each pass overlaps with each of a rival's. A runner never
  overlaps with themselves.
- Shared sequences are listed by stage, with the largest overlap first. Ties are in the order that
  they first appear in the courses.
- A swap that leaves the overlap equal may be kept.
- A relay gets the deeper search if the teams that may move visit forks at most 500 times in all, and
  pass at most 10,000 checkpoints. So a few late entries to a large relay get it too.
- More rounds never give a higher overlap. They may give more identical pairs.
- The draw that a seed gives may change from one version to the next.

### The `--keep` file
- Spaces around `[`, `]` and `:` are optional, and a byte-order mark is skipped. It has no comments.
  Labels are in running order, and spelled just as they're printed.
- Its blank line may have spaces, but needs its line ending. Otherwise an indented file that was cut
  off at the start of a line would pass. What follows that line needn't even be text, but a line there
  that begins like a course is refused even if its digits are no bib, or the rest of it isn't text.
- One of its own bibs has to be entered. A late entry that takes over doesn't count as one of them.
- A new team starts from the deal for its place among all of today's bibs, kept ones included.
