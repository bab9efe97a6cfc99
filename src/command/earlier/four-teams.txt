Courses
team 101 stage 1 [A.1 B.1]: S 31 M 41 F
team 101 stage 2 [A.2 B.2]: S 32 33 M 42 F
team 102 stage 1 [A.1 B.2]: S 31 M 42 F
team 102 stage 2 [A.2 B.1]: S 32 33 M 41 F
team 103 stage 1 [A.2 B.2]: S 32 33 M 42 F
team 103 stage 2 [A.1 B.1]: S 31 M 41 F
team 104 stage 1 [A.2 B.1]: S 32 33 M 41 F
team 104 stage 2 [A.1 B.2]: S 31 M 42 F

Shared sequences of 3 checkpoints
stage 1: S 31 M: run 2 times, overlap 1
stage 1: M 41 F: run 2 times, overlap 1
stage 1: M 42 F: run 2 times, overlap 1
stage 1: S 32 33: run 2 times, overlap 1
stage 1: 32 33 M: run 2 times, overlap 1
stage 2: S 32 33: run 2 times, overlap 1
stage 2: 32 33 M: run 2 times, overlap 1
stage 2: M 42 F: run 2 times, overlap 1
stage 2: M 41 F: run 2 times, overlap 1
stage 2: S 31 M: run 2 times, overlap 1

Total overlap: 10
Pairs on identical courses, by stage: 0 0
