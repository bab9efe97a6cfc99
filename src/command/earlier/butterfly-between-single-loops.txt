Courses
team 101 stage 1 [L.1]: S 40 31 32 40 F
team 101 stage 2 [L.1 L.2]: S 40 31 32 40 33 34 40 F
team 101 stage 3 [L.2]: S 40 33 34 40 F
team 102 stage 1 [L.1]: S 40 31 32 40 F
team 102 stage 2 [L.2 L.2]: S 40 33 34 40 33 34 40 F
team 102 stage 3 [L.1]: S 40 31 32 40 F

Shared sequences of 3 checkpoints
stage 1: S 40 31: run 2 times, overlap 1
stage 1: 40 31 32: run 2 times, overlap 1
stage 1: 31 32 40: run 2 times, overlap 1
stage 1: 32 40 F: run 2 times, overlap 1
stage 2: 40 33 34: run 3 times, overlap 2
stage 2: 33 34 40: run 3 times, overlap 2
stage 2: 34 40 F: run 2 times, overlap 1

Total overlap: 9
Pairs on identical courses, by stage: 1 0 0
