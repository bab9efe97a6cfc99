Courses
team 11 stage 1 [A.2 B.2]: S 32 M N 42 F
team 11 stage 2 [A.1 B.1]: S 31 M N 41 F
team 12 stage 1 [A.2 B.1]: S 32 M N 41 F
team 12 stage 2 [A.1 B.2]: S 31 M N 42 F
team 13 stage 1 [A.2 B.2]: S 32 M N 42 F
team 13 stage 2 [A.1 B.1]: S 31 M N 41 F
team 14 stage 1 [A.1 B.1]: S 31 M N 41 F
team 14 stage 2 [A.2 B.2]: S 32 M N 42 F
team 15 stage 1 [A.1 B.2]: S 31 M N 42 F
team 15 stage 2 [A.2 B.1]: S 32 M N 41 F

Shared sequences of 3 checkpoints
stage 1: S 32 M: run 3 times, overlap 3
stage 1: 32 M N: run 3 times, overlap 3
stage 1: M N 42: run 3 times, overlap 3
stage 1: N 42 F: run 3 times, overlap 3
stage 1: M N 41: run 2 times, overlap 1
stage 1: N 41 F: run 2 times, overlap 1
stage 1: S 31 M: run 2 times, overlap 1
stage 1: 31 M N: run 2 times, overlap 1
stage 2: S 31 M: run 3 times, overlap 3
stage 2: 31 M N: run 3 times, overlap 3
stage 2: M N 41: run 3 times, overlap 3
stage 2: N 41 F: run 3 times, overlap 3
stage 2: M N 42: run 2 times, overlap 1
stage 2: N 42 F: run 2 times, overlap 1
stage 2: S 32 M: run 2 times, overlap 1
stage 2: 32 M N: run 2 times, overlap 1

Total overlap: 32
Pairs on identical courses, by stage: 1 1

Kept: 11-14
New: 15
Withdrawn: none
