Courses
team 7 stage 1 [A.1 B.1]: S 31 M 41 F
team 7 stage 2 [A.2 B.2]: S 32 33 M 42 F
team 101 stage 1 [A.1 B.1]: S 31 M 41 F
team 101 stage 2 [A.2 B.2]: S 32 33 M 42 F
team 102 stage 1 [A.1 B.1]: S 31 M 41 F
team 102 stage 2 [A.2 B.2]: S 32 33 M 42 F

Shared sequences of 4 checkpoints
stage 1: S 31 M 41: run 3 times, overlap 3
stage 1: 31 M 41 F: run 3 times, overlap 3
stage 2: S 32 33 M: run 3 times, overlap 3
stage 2: 32 33 M 42: run 3 times, overlap 3
stage 2: 33 M 42 F: run 3 times, overlap 3

Total overlap: 15
Pairs on identical courses, by stage: 3 3

Kept: 101-102
New: none
Withdrawn: none
Replaced: 103 with 7
