Courses
team 1 stage 1 [A.2 B.1]: S 32 33 35 41 44 F
team 1 stage 2 [A.1 B.3]: S 31 35 44 F
team 1 stage 3 [A.3 B.2]: S 34 35 42 43 44 50 F
team 2 stage 1 [A.1 B.2]: S 31 35 42 43 44 F
team 2 stage 2 [A.3 B.1]: S 34 35 41 44 F
team 2 stage 3 [A.2 B.3]: S 32 33 35 44 50 F
team 3 stage 1 [A.1 B.3]: S 31 35 44 F
team 3 stage 2 [A.3 B.2]: S 34 35 42 43 44 F
team 3 stage 3 [A.2 B.1]: S 32 33 35 41 44 50 F
team 4 stage 1 [A.2 B.2]: S 32 33 35 42 43 44 F
team 4 stage 2 [A.1 B.1]: S 31 35 41 44 F
team 4 stage 3 [A.3 B.3]: S 34 35 44 50 F
team 5 stage 1 [A.3 B.3]: S 34 35 44 F
team 5 stage 2 [A.2 B.2]: S 32 33 35 42 43 44 F
team 5 stage 3 [A.1 B.1]: S 31 35 41 44 50 F
team 6 stage 1 [A.3 B.1]: S 34 35 41 44 F
team 6 stage 2 [A.2 B.3]: S 32 33 35 44 F
team 6 stage 3 [A.1 B.2]: S 31 35 42 43 44 50 F

Shared sequences of 3 checkpoints
stage 1: S 32 33: run 2 times, overlap 1
stage 1: 32 33 35: run 2 times, overlap 1
stage 1: 35 41 44: run 2 times, overlap 1
stage 1: 41 44 F: run 2 times, overlap 1
stage 1: S 31 35: run 2 times, overlap 1
stage 1: 35 42 43: run 2 times, overlap 1
stage 1: 42 43 44: run 2 times, overlap 1
stage 1: 43 44 F: run 2 times, overlap 1
stage 1: 35 44 F: run 2 times, overlap 1
stage 1: S 34 35: run 2 times, overlap 1
stage 2: S 31 35: run 2 times, overlap 1
stage 2: 35 44 F: run 2 times, overlap 1
stage 2: S 34 35: run 2 times, overlap 1
stage 2: 35 41 44: run 2 times, overlap 1
stage 2: 41 44 F: run 2 times, overlap 1
stage 2: 35 42 43: run 2 times, overlap 1
stage 2: 42 43 44: run 2 times, overlap 1
stage 2: 43 44 F: run 2 times, overlap 1
stage 2: S 32 33: run 2 times, overlap 1
stage 2: 32 33 35: run 2 times, overlap 1
stage 3: 44 50 F: run 6 times, overlap 15
stage 3: S 34 35: run 2 times, overlap 1
stage 3: 35 42 43: run 2 times, overlap 1
stage 3: 42 43 44: run 2 times, overlap 1
stage 3: 43 44 50: run 2 times, overlap 1
stage 3: S 32 33: run 2 times, overlap 1
stage 3: 32 33 35: run 2 times, overlap 1
stage 3: 35 44 50: run 2 times, overlap 1
stage 3: 35 41 44: run 2 times, overlap 1
stage 3: 41 44 50: run 2 times, overlap 1
stage 3: S 31 35: run 2 times, overlap 1

Total overlap: 45
Pairs on identical courses, by stage: 0 0 0
