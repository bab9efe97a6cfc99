Courses
team 1 stage 1 [A.1 B.1]: S 31 M 41 F
team 1 stage 2 [A.2 B.2]: S 32 33 M 42 F
team 2 stage 1 [A.1 B.1]: S 31 M 41 F
team 2 stage 2 [A.2 B.2]: S 32 33 M 42 F
team 3 stage 1 [A.1 B.1]: S 31 M 41 F
team 3 stage 2 [A.2 B.2]: S 32 33 M 42 F

Shared sequences of 4 checkpoints
stage 1: S 31 M 41: run 3 times, overlap 3
stage 1: 31 M 41 F: run 3 times, overlap 3
stage 2: S 32 33 M: run 3 times, overlap 3
stage 2: 32 33 M 42: run 3 times, overlap 3
stage 2: 33 M 42 F: run 3 times, overlap 3

Total overlap: 15
Pairs on identical courses, by stage: 3 3

Kept: 1-3
New: none
Withdrawn: 4-5
