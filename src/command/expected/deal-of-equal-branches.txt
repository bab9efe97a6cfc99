Courses
team 1 stage 1 [A.1 B.1]: S 31 M 41 F
team 1 stage 2 [A.2 B.2]: S 31 M 42 F
team 1 stage 3 []: S F
team 2 stage 1 [A.1 B.2]: S 31 M 42 F
team 2 stage 2 [A.2 B.1]: S 31 M 41 F
team 2 stage 3 []: S F
team 3 stage 1 [A.1 B.1]: S 31 M 41 F
team 3 stage 2 [A.2 B.2]: S 31 M 42 F
team 3 stage 3 []: S F
team 4 stage 1 [A.2 B.2]: S 31 M 42 F
team 4 stage 2 [A.1 B.1]: S 31 M 41 F
team 4 stage 3 []: S F

Shared sequences of 3 checkpoints
stage 1: S 31 M: run 4 times, overlap 6
stage 1: 31 M 41: run 2 times, overlap 1
stage 1: M 41 F: run 2 times, overlap 1
stage 1: 31 M 42: run 2 times, overlap 1
stage 1: M 42 F: run 2 times, overlap 1
stage 2: S 31 M: run 4 times, overlap 6
stage 2: 31 M 42: run 2 times, overlap 1
stage 2: M 42 F: run 2 times, overlap 1
stage 2: 31 M 41: run 2 times, overlap 1
stage 2: M 41 F: run 2 times, overlap 1

Total overlap: 20
Pairs on identical courses, by stage: 2 2 6
