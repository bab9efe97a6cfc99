# Notes

## Open questions
None.

## Rules that must always hold
1. Every printed team runs exactly the same collection of legs, counting repeats, whatever a `--keep`
   file holds.
2. The reported overlap, and the pairs on identical courses, equal a fresh count from the printed
   courses.
3. A swap that is tried and rejected leaves every count as it was.
4. Balancing never makes the overlap worse.
5. A count that falls to zero leaves nothing behind in the table, and hides no other count.
6. A plan whose forks can't be shared out fairly is refused, and no course is printed.
7. The output depends only on the plan, the options and any `--keep` file. It's that of trying each
   swap in order, however many cores there are, and whether or not there's a screen.
8. A length that's accepted gives every course on a forked stage at least one sequence.
9. Parting rivals never raises the overlap, and every team still runs the same legs.
10. A kept team's branches and checkpoints never change, whatever the options.
11. Any report that the program prints can be kept with the same plan, and then gives the same courses.
12. A `--keep` file is never written, and a wrong one prints no course.
13. A late entry that takes over has exactly the withdrawn team's courses, whatever the options.
14. A withdrawn team's maps go to one team at most.
15. On a stage that visits a fork a whole multiple of its branches, every newly drawn runner runs each
    branch equally often. A kept team or a takeover needn't, since rules 10 and 13 come first.
16. Every `replace` line in a `--keep` run gives a `Replaced` line, a warning or a refusal.
17. A team with course lines anywhere in a `--keep` file never gets other courses.

## Other rules
- An overlap is one pair of rivals who run the same sequence, in the same direction, on the same stage.
  Every such sequence counts alike, including those that no fork can change.
- A swap that leaves the overlap equal may be kept. A screen may reject swaps without the table, so
  long as every kept swap updates it.
- A leg has a direction, and can't go from a checkpoint to itself.
- If a runner passes a sequence twice, each pass overlaps with each of a rival's. A runner never
  overlaps with themselves.
- Overlap comes first. Between draws with equal overlap, the one with fewer pairs on identical courses,
  over all stages, is preferred.
- More rounds never give a higher overlap. They may give more identical pairs.
- The draw that a seed gives may change from one version to the next. With `--rounds 0`, it changes only
  for the plans that a new rule about the deal applies to.
- Shared sequences are listed by stage, with the largest overlap first. Ties are in the order that
  they first appear in the courses.
- A stage starts and ends with a checkpoint. Forks can't be adjacent or nested, and a fork that no
  stage visits is refused. A checkpoint that nobody visits is allowed.
- A name is one word, and its case matters. It can't be `-`, or contain `|`, `:`, `#` or a control
  character. Checkpoints may be declared on several lines.
- A sequence has to fit in 64 bits, so `--length` can be up to 8 with 256 checkpoints, and up to 4
  with 65,536. A longer one is refused, with the most that would fit.
- A length above the shortest course of a stage that has a fork is refused too, even the default. That
  course has the stage's own checkpoints, repeats included, and the shortest branch at every visit.
  The message gives the lowest limit. In a tie it names a stage and not the 64 bits, and the first stage.
- Counts have 32 bits, so a relay in which checkpoints are passed 2^32 times or more is refused.
- A repeated option, other than `--keep`, takes its last value. A second `--keep` is refused before the
  plan is read.
- A bib is written in digits alone. Leading zeros are dropped, so `007` is bib 7, and `5-5` is bib 5.
- A repeated bib is reported on the line that repeats it. If a range repeats several, the lowest is named.
- A new team starts from the deal for its place among all of today's bibs, kept ones included.
- In a `--keep` file, spaces around `[`, `]` and `:` are optional, and a byte-order mark is skipped. It
  has no comments. Labels are in running order, and spelled just as they're printed.
- Its blank line may have spaces, but needs its line ending. Otherwise an indented file that was cut
  off at the start of a line would pass. What follows that line needn't even be text, but a line there
  that begins like a course is refused even if its digits are no bib, or the rest of it isn't text.
- A malformed `replace` line, or a bib in two of them, is reported as it's read. Whether their bibs are
  entered is checked after the rest of the plan, line by line.
- A late entry that takes over doesn't count as one of the `--keep` file's teams. So a file is still
  refused if none of its own bibs is entered, even if they're all replaced.
