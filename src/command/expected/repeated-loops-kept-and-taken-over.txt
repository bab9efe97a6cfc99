Courses
team 101 stage 1 [L.1 L.1]: S 40 31 32 40 31 32 40 F
team 101 stage 2 [L.2 L.2]: S 40 33 34 40 33 34 40 F
team 102 stage 1 [L.1 L.2]: S 40 31 32 40 33 34 40 F
team 102 stage 2 [L.1 L.2]: S 40 31 32 40 33 34 40 F
team 104 stage 1 [L.2 L.1]: S 40 33 34 40 31 32 40 F
team 104 stage 2 [L.2 L.1]: S 40 33 34 40 31 32 40 F
team 110 stage 1 [L.1 L.1]: S 40 31 32 40 31 32 40 F
team 110 stage 2 [L.2 L.2]: S 40 33 34 40 33 34 40 F

Shared sequences of 4 checkpoints
stage 1: 40 31 32 40: run 6 times, overlap 13
stage 1: S 40 31 32: run 3 times, overlap 3
stage 1: 31 32 40 F: run 3 times, overlap 3
stage 1: 31 32 40 31: run 2 times, overlap 1
stage 1: 32 40 31 32: run 2 times, overlap 1
stage 1: 40 33 34 40: run 2 times, overlap 1
stage 2: 40 33 34 40: run 6 times, overlap 13
stage 2: S 40 33 34: run 3 times, overlap 3
stage 2: 33 34 40 F: run 3 times, overlap 3
stage 2: 33 34 40 33: run 2 times, overlap 1
stage 2: 34 40 33 34: run 2 times, overlap 1
stage 2: 40 31 32 40: run 2 times, overlap 1

Total overlap: 44
Pairs on identical courses, by stage: 1 1

Kept: 101-102
New: 104
Withdrawn: none
Replaced: 103 with 110
