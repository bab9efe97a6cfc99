# Reviews

## Independent review, 2027-01-08
No input gave unequal legs, a wrong count or a panic. One claim said too little, and four things are
left for the owner.

### For the owner to decide
The spec doesn't settle these, so the program is unchanged. The worst is first.

1. **A `--length` above a course's size can make the draw worse than a random one, and report 0.**

       teams 20
       checkpoints S F M 31 32 33 41 42 43
       fork A: 31 | 32 33
       fork B: 41 | 42 43
       stage S A M B F
       stage S A M B F

   With `--length 7`, each stage's four courses get 1, 9, 9 and 1 teams, and the total overlap is 0.
   That's 144 pairs of rivals on identical courses. The deal had 106, and an even spread has 80. Only
   the longest course has a sequence, so the search moves teams off it. The choices are:
   - Refuse such a length. That's the safest, but it also refuses the default for `stage S X F` if X
     has a direct leg.
   - Warn of it on standard error, which changes no draw. I'd do at least this.
   - Count a short course as one sequence. That mends the draw, but changes what an overlap is, and
     with it the screen and the proofs.
2. **Rivals can get identical courses when none need to.** Take 20 teams, 3 stages and 4 forks of 3
   branches, which is 81 courses a stage (`relay(1, 20, 3, 4)` in test/plans.py). Over 100 seeds, the
   default leaves 3.7 such pairs on average, `--length 6` leaves 1.5, and `--length 8` almost none. But
   with over 128 checkpoints the length can't pass 8, so forks that are farther apart can't be balanced
   against each other. The alternative is to count whole courses too.
3. **The search stops early on ordinary small relays.** On examples/club.txt, 29 seeds in 100 give 45,
   with no identical courses. The other 71 give 46 to 50, and put some rivals on identical courses.
   `--rounds 100000` gives the same totals. With a butterfly of three loops, 8 teams and `--length 6`,
   three seeds gave 60 to 76, where annealing found 51. On the 2-team plan that the tests mention
   (sample 388), 43 seeds in 60 gave 3 where 0 is possible. The alternative is to deal several times
   and keep the best, which would change the draw that a seed gives.
4. **Without a screen, it's about 100 times slower.** 2,000 teams with a butterfly of four or five loops
   take 5 to 20 s, and 2,000 teams with 25 stages and 10 forks take 80 s at `--length 6`. That only
   matters if such relays are expected.

### The claims
"A rejected swap changes nothing" was claimed only of `try_swap`. Its caller, `try_changing`, could
apply a rejected swap to the draw with every claim still proved. It now has that claim too.

The claims still permit a search that keeps no swap, a wrong branch label or total, and a plan that's
misread but fair. Tests cover each of those, as README.md says.

### What was tried
- **12,000 random plans,** with up to 300 teams, 25 stages, 70 forks and dozens of branches, on 1 to 3
  cores. They had direct legs, butterflies, shared checkpoints, equal branches and forks in different
  orders. A separate program checked every line of the output. It was also the same with no screen, and
  with the table checking every one of the screen's trials, so the 1 in 8,191 sample hid nothing there.
- `stet test --for 5m`, the same output without AVX-512, and 150 million rolls of the largest die.
- **Butterflies against annealing,** which the tests leave out. In seven of eight cases, every seed got
  at least 95% of the way from the deal to annealing's result. The eighth is in point 3.
- **Sizes:** 11 million teams, and 8,000 forks, stages or laps.
- **Files and text:** a link, a pipe, a folder, closed streams, a full disk, the plan twice, the
  program's own output, Windows line ends, UTF-16, control characters and keywords as names. A lone CR
  doesn't end a line, so a comment runs on past it.
