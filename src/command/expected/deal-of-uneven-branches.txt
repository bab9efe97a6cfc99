Courses
team 1 stage 1 [A.1 B.2]: S 31 M 42 43 F
team 1 stage 2 [A.2 B.1]: S 32 33 M 41 F
team 2 stage 1 [A.1 B.1]: S 31 M 41 F
team 2 stage 2 [A.2 B.2]: S 32 33 M 42 43 F
team 3 stage 1 [A.1 B.1]: S 31 M 41 F
team 3 stage 2 [A.2 B.2]: S 32 33 M 42 43 F
team 4 stage 1 [A.2 B.2]: S 32 33 M 42 43 F
team 4 stage 2 [A.1 B.1]: S 31 M 41 F
team 5 stage 1 [A.2 B.1]: S 32 33 M 41 F
team 5 stage 2 [A.1 B.2]: S 31 M 42 43 F
team 6 stage 1 [A.1 B.2]: S 31 M 42 43 F
team 6 stage 2 [A.2 B.1]: S 32 33 M 41 F
team 7 stage 1 [A.2 B.1]: S 32 33 M 41 F
team 7 stage 2 [A.1 B.2]: S 31 M 42 43 F
team 8 stage 1 [A.1 B.1]: S 31 M 41 F
team 8 stage 2 [A.2 B.2]: S 32 33 M 42 43 F
team 9 stage 1 [A.1 B.1]: S 31 M 41 F
team 9 stage 2 [A.2 B.2]: S 32 33 M 42 43 F
team 10 stage 1 [A.1 B.1]: S 31 M 41 F
team 10 stage 2 [A.2 B.2]: S 32 33 M 42 43 F
team 11 stage 1 [A.1 B.2]: S 31 M 42 43 F
team 11 stage 2 [A.2 B.1]: S 32 33 M 41 F
team 12 stage 1 [A.1 B.2]: S 31 M 42 43 F
team 12 stage 2 [A.2 B.1]: S 32 33 M 41 F
team 13 stage 1 [A.1 B.1]: S 31 M 41 F
team 13 stage 2 [A.2 B.2]: S 32 33 M 42 43 F
team 14 stage 1 [A.1 B.2]: S 31 M 42 43 F
team 14 stage 2 [A.2 B.1]: S 32 33 M 41 F
team 15 stage 1 [A.1 B.2]: S 31 M 42 43 F
team 15 stage 2 [A.2 B.1]: S 32 33 M 41 F
team 16 stage 1 [A.1 B.1]: S 31 M 41 F
team 16 stage 2 [A.2 B.2]: S 32 33 M 42 43 F
team 17 stage 1 [A.2 B.2]: S 32 33 M 42 43 F
team 17 stage 2 [A.1 B.1]: S 31 M 41 F
team 18 stage 1 [A.1 B.2]: S 31 M 42 43 F
team 18 stage 2 [A.2 B.1]: S 32 33 M 41 F
team 19 stage 1 [A.2 B.1]: S 32 33 M 41 F
team 19 stage 2 [A.1 B.2]: S 31 M 42 43 F
team 20 stage 1 [A.1 B.2]: S 31 M 42 43 F
team 20 stage 2 [A.2 B.1]: S 32 33 M 41 F

Shared sequences of 5 checkpoints
stage 1: S 31 M 42 43: run 8 times, overlap 28
stage 1: 31 M 42 43 F: run 8 times, overlap 28
stage 1: S 31 M 41 F: run 7 times, overlap 21
stage 1: S 32 33 M 41: run 3 times, overlap 3
stage 1: 32 33 M 41 F: run 3 times, overlap 3
stage 1: S 32 33 M 42: run 2 times, overlap 1
stage 1: 32 33 M 42 43: run 2 times, overlap 1
stage 1: 33 M 42 43 F: run 2 times, overlap 1
stage 2: S 32 33 M 41: run 8 times, overlap 28
stage 2: 32 33 M 41 F: run 8 times, overlap 28
stage 2: S 32 33 M 42: run 7 times, overlap 21
stage 2: 32 33 M 42 43: run 7 times, overlap 21
stage 2: 33 M 42 43 F: run 7 times, overlap 21
stage 2: S 31 M 42 43: run 3 times, overlap 3
stage 2: 31 M 42 43 F: run 3 times, overlap 3
stage 2: S 31 M 41 F: run 2 times, overlap 1

Total overlap: 212
Pairs on identical courses, by stage: 53 53
