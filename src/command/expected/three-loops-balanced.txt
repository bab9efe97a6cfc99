Courses
team 1 stage 1 [L.3 L.1 L.2]: S 40 35 36 40 31 32 40 33 34 40 F
team 1 stage 2 [L.3 L.1 L.2]: S 40 35 36 40 31 32 40 33 34 40 F
team 2 stage 1 [L.1 L.2 L.3]: S 40 31 32 40 33 34 40 35 36 40 F
team 2 stage 2 [L.1 L.2 L.3]: S 40 31 32 40 33 34 40 35 36 40 F
team 3 stage 1 [L.3 L.2 L.1]: S 40 35 36 40 33 34 40 31 32 40 F
team 3 stage 2 [L.2 L.1 L.3]: S 40 33 34 40 31 32 40 35 36 40 F

Shared sequences of 4 checkpoints
stage 1: 40 35 36 40: run 3 times, overlap 3
stage 1: 40 31 32 40: run 3 times, overlap 3
stage 1: 40 33 34 40: run 3 times, overlap 3
stage 1: S 40 35 36: run 2 times, overlap 1
stage 1: 31 32 40 33: run 2 times, overlap 1
stage 1: 32 40 33 34: run 2 times, overlap 1
stage 2: 40 35 36 40: run 3 times, overlap 3
stage 2: 40 31 32 40: run 3 times, overlap 3
stage 2: 40 33 34 40: run 3 times, overlap 3
stage 2: 31 32 40 33: run 2 times, overlap 1
stage 2: 32 40 33 34: run 2 times, overlap 1
stage 2: 35 36 40 F: run 2 times, overlap 1

Total overlap: 24
Pairs on identical courses, by stage: 0 0
