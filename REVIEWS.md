# Reviews

## Independent review, 2027-01-08
No input gave unequal legs, a wrong count or a panic. One claim said too little, and four things are
left for the owner.

### For the owner to decide
The spec doesn't settle these, so the program is unchanged. The worst is first.

1. **A `--length` above a course's size can make the draw worse than a random one, and report 0.**

       teams 20
       checkpoints S F M 31 32 33 41 42 43
       fork A: 31 | 32 33
       fork B: 41 | 42 43
       stage S A M B F
       stage S A M B F

   With `--length 7`, each stage's four courses get 1, 9, 9 and 1 teams, and the total overlap is 0.
   That's 144 pairs of rivals on identical courses. The deal had 106, and an even spread has 80. Only
   the longest course has a sequence, so the search moves teams off it. The choices are:
   - Refuse such a length. That's the safest, but it also refuses the default for `stage S X F` if X
     has a direct leg.
   - Warn of it on standard error, which changes no draw. I'd do at least this.
   - Count a short course as one sequence. That mends the draw, but changes what an overlap is, and
     with it the screen and the proofs.
2. **Rivals can get identical courses when none need to.** Take 20 teams, 3 stages and 4 forks of 3
   branches, which is 81 courses a stage (`relay(1, 20, 3, 4)` in test/plans.py). Over 100 seeds, the
   default leaves 3.7 such pairs on average, `--length 6` leaves 1.5, and `--length 8` almost none. But
   with over 128 checkpoints the length can't pass 8, so forks that are farther apart can't be balanced
   against each other. The alternative is to count whole courses too.
3. **The search stops early on ordinary small relays.** On examples/club.txt, 29 seeds in 100 give 45,
   with no identical courses. The other 71 give 46 to 50, and put some rivals on identical courses.
   `--rounds 100000` gives the same totals. With a butterfly of three loops, 8 teams and `--length 6`,
   three seeds gave 60 to 76, where annealing found 51. On the 2-team plan that the tests mention
   (sample 388), 43 seeds in 60 gave 3 where 0 is possible. The alternative is to deal several times
   and keep the best, which would change the draw that a seed gives.
4. **Without a screen, it's about 100 times slower.** 2,000 teams with a butterfly of four or five loops
   take 5 to 20 s, and 2,000 teams with 25 stages and 10 forks take 80 s at `--length 6`. That only
   matters if such relays are expected.

### The claims
"A rejected swap changes nothing" was claimed only of `try_swap`. Its caller, `try_changing`, could
apply a rejected swap to the draw with every claim still proved. It now has that claim too.

The claims still permit a search that keeps no swap, a wrong branch label or total, and a plan that's
misread but fair. Tests cover each of those, as README.md says.

### What was tried
- **12,000 random plans,** with up to 300 teams, 25 stages, 70 forks and dozens of branches, on 1 to 3
  cores. They had direct legs, butterflies, shared checkpoints, equal branches and forks in different
  orders. A separate program checked every line of the output. It was also the same with no screen, and
  with the table checking every one of the screen's trials, so the 1 in 8,191 sample hid nothing there.
- `stet test --for 5m`, the same output without AVX-512, and 150 million rolls of the largest die.
- **Butterflies against annealing,** which the tests leave out. In seven of eight cases, every seed got
  at least 95% of the way from the deal to annealing's result. The eighth is in point 3.
- **Sizes:** 11 million teams, and 8,000 forks, stages or laps.
- **Files and text:** a link, a pipe, a folder, closed streams, a full disk, the plan twice, the
  program's own output, Windows line ends, UTF-16, control characters and keywords as names. A lone CR
  doesn't end a line, so a comment runs on past it.

## Review of bibs, late entries and takeovers, 2027-01-08
No bug was found, and the program is unchanged.

### For the owner to decide
The program does as README.md says in each of these, but a team could end up with maps that don't match
the report. The worst is first. The plan is examples/club.txt with a `bibs` line in place of `teams 6`,
and draw.txt is its report for `bibs 101-106`.

1. **A `replace` line that's added one run late is ignored, with no warning.** Run
   `bibs 101-103 105-106 110-111` with `--keep draw.txt > draw2.txt`. Then find that there's no printer,
   add `replace 104 with 111`, and keep draw2.txt, as README.md says to for the next change.
   - It exits with 0, and ends with `Kept: 101-103 105-106 110-111`, `New: none` and `Withdrawn: none`, so
     there seems to be nothing to print. Only the missing `Replaced` line gives it away.
   - 111's courses differ from 104's maps on all three stages. On stage 1 it has `[A.2 B.3]`, and the map
     has `[A.2 B.2]`.
   - `replace 140 with 111` gives the same output, though the ticket says that a mistyped bib mustn't
     pass unnoticed.

   This is NOTES.md's open question, but it takes no typing mistake. Should a line that's passed over
   always get a warning? Refusing it would break rule 11.
2. **Spare maps can only be taken over in the run that withdraws their team.** Run
   `bibs 101-103 105-107` with `--keep draw.txt > draw2.txt`, and print 107's maps. Later, add bib 110 and
   `replace 104 with 110`. Keeping draw2.txt is refused, as the ticket asks, since it has no 104. Going
   back to draw.txt is accepted, but lists 107 as new again, and changes all three of its courses. Going
   back can also hand 104's maps to a second team. Should a report remember its spare maps?
3. **A takeover by a team that the file already has only gets a warning,** on standard error, with exit
   code 0. With `bibs 101-103 105-106 110`, the mistyped `replace 104 with 101` gives a whole report, with
   110 new and 104 withdrawn. Mending the line and keeping that report leads to point 1. NOTES.md asks
   whether to refuse this, and I would.
4. **A stray blank line between two teams of a `--keep` file drops the teams below it.** Put one after
   team 130 in the report for `bibs 101-160`, and keep that with `bibs 101-161`. It exits with 0, and 74 of
   the 180 printed courses change. It does say `New: 131-161`. Should course lines after the blank line
   be refused?

### What was tried
- **10,600 random plans,** each drawn and then taken through three changes of entries, with withdrawals,
  late entries, takeovers and different options. They had up to 16 stages and 20 forks, butterflies,
  shared checkpoints, bibs near 4294967295, and names such as `]`, `A.1`, `team` and `with`. A separate
  program checked every line of each report, the legs, and the kept and taken-over courses. A sample was
  run again on one core, with fewer rounds, and with its own report kept.
- **One late entry beside a takeover,** on 300 small plans. It always got the best courses open to it.
- **`--keep` files:** one cut off at every byte, a link, a pipe, a folder, the plan itself, two reports in
  one, UTF-16, odd file names, and one that's also the output. Also malformed `replace` lines, a chain of
  takeovers, a withdrawn team that returns, and a full disk.
- **Sizes:** a million teams took 11 s, adding one to them 3 s, and 200,000 takeovers under a second.
  65,536 checkpoints, and forks of 256 and 257 branches, ran too.

### What's called proved
Each rule has its claims, but README.md's wording could mislead in four places, which are now corrected.
- Maps go to one team at most within one run, and not from one run to the next (point 2).
- The takeover's claim leaves out a team that the file already has (points 1 and 3).
- That undoing a shake, or a trial in the count of whole courses, puts the counts back is only tested.
- The claims stop short of reading and printing text, and of the command passing on its options. That's
  now said once, for all of the rules.

## Review of butterflies, options and long sequences, 2027-01-08
No bug was found, and the program is unchanged. The last review's four questions are still open.

### For the owner to decide
None of these breaks a written rule. The worst is first.

1. **If several stages share a butterfly, runners repeat some loops and never run others.**

       teams 20
       checkpoints S F 40 31 32 33 34 35 36
       fork L: 31 32 | 33 34 | 35 36
       stage S 40 L 40 L 40 L 40 F
       stage S 40 L 40 L 40 L 40 F
       stage S 40 L 40 L 40 L 40 F

   With the default options, all 60 runners repeat a loop, and 27 run a single loop three times:

       team 2 stage 3 [L.3 L.3 L.3]: S 40 35 36 40 35 36 40 35 36 40 F

   - Balancing favors this. With `--rounds 0`, just one runner has a single loop, and there are 17 pairs on
     identical courses, against 45 afterward. The overlap does fall, from 4204 to 3732.
   - On README.md's own `butterfly 2` plan, 7,018 of the 14,000 runners run one loop twice.

   Every team still has the same legs. But in a butterfly, a planner expects each runner to run each loop
   once, and README.md calls such a stage a butterfly with no caveat. It takes a separate fork for each
   stage, with the same branches, which README.md doesn't mention. Should a shared butterfly be dealt
   stage by stage, or get a warning? I'd at least say this in README.md.
2. **If `--keep` is given twice, the first file is ignored, with no warning.** Draw examples/club.txt with
   `bibs 101-106` into a.txt, and with `bibs 201-206` into b.txt. Then run `bibs 101-106 201-206` with
   `--keep a.txt --keep b.txt`. It exits with 0, and 17 of a.txt's 18 courses change. It does say
   `New: 101-106`. The first file needn't even exist. I'd refuse a second `--keep`.
3. **A stage that has lost its finish is accepted.** Cut examples/club.txt off after the last stage's `50`,
   and it exits with 0, though that stage no longer reaches `F`. Stages may rightly end in different
   places, such as a changeover and a finish. Should one that ends elsewhere get a warning?

### What was tried
- **2,300 random plans with 2 to 32 checkpoints,** so that `--length` could go up to 64 and fill the whole
  word, with branches of 40 checkpoints and the highest and lowest seeds. Also **1,100 lifelike plans** of
  8 to 2,000 teams, with stages that skip forks, equal branches, butterflies and loops with a common way
  back. Each was drawn, and then kept with withdrawals and up to 2,000 late entries. A separate program
  checked the courses, the legs, every figure and the kept teams. A fifth gave the same output on one
  core. The slowest run took 18 s, with four at a time.
- **Two or three late entries at once,** against every way to place them, on 433 small plans. They always
  got the lowest overlap, and then the fewest identical pairs.
- **94 late entries, one run each,** to examples/club.txt. The overlap was never more than 5 above that of
  a fresh draw.
- **0, 200 and 3,000 rounds,** on 493 plans with no loops. More rounds never raised the overlap. Only four
  had more identical pairs than the deal, by 1% at most.
- **Every Unicode character** in the names of forks and checkpoints. Each name that's accepted is printed
  unchanged, and its report can be kept.
- **A plan that's edited after the draw:** branches reordered or reversed, a fork renamed, and a stage added
  or shortened are all refused by `--keep`. Reordering the `checkpoints` line keeps the courses.
- A plan cut off at every byte, and repeated, empty, misspelled and out-of-range options. README.md's
  times for 2,000 teams, and for adding to them, hold.
