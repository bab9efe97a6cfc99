Courses
team 1 stage 1 [A.1 B.2 C.2]: S 31 34 35 42 44 45 52 54 55 F
team 1 stage 2 [A.2 B.1 C.3]: S 32 34 35 41 44 45 53 54 55 F
team 1 stage 3 [A.3 B.3 C.1]: S 33 34 35 43 44 45 51 54 55 F
team 2 stage 1 [A.3 B.1 C.1]: S 33 34 35 41 44 45 51 54 55 F
team 2 stage 2 [A.1 B.2 C.3]: S 31 34 35 42 44 45 53 54 55 F
team 2 stage 3 [A.2 B.3 C.2]: S 32 34 35 43 44 45 52 54 55 F
team 3 stage 1 [A.1 B.1 C.1]: S 31 34 35 41 44 45 51 54 55 F
team 3 stage 2 [A.3 B.3 C.3]: S 33 34 35 43 44 45 53 54 55 F
team 3 stage 3 [A.2 B.2 C.2]: S 32 34 35 42 44 45 52 54 55 F
team 4 stage 1 [A.3 B.1 C.2]: S 33 34 35 41 44 45 52 54 55 F
team 4 stage 2 [A.2 B.2 C.1]: S 32 34 35 42 44 45 51 54 55 F
team 4 stage 3 [A.1 B.3 C.3]: S 31 34 35 43 44 45 53 54 55 F
team 5 stage 1 [A.3 B.1 C.2]: S 33 34 35 41 44 45 52 54 55 F
team 5 stage 2 [A.2 B.3 C.1]: S 32 34 35 43 44 45 51 54 55 F
team 5 stage 3 [A.1 B.2 C.3]: S 31 34 35 42 44 45 53 54 55 F
team 6 stage 1 [A.3 B.1 C.3]: S 33 34 35 41 44 45 53 54 55 F
team 6 stage 2 [A.2 B.2 C.2]: S 32 34 35 42 44 45 52 54 55 F
team 6 stage 3 [A.1 B.3 C.1]: S 31 34 35 43 44 45 51 54 55 F
team 7 stage 1 [A.3 B.1 C.2]: S 33 34 35 41 44 45 52 54 55 F
team 7 stage 2 [A.2 B.3 C.3]: S 32 34 35 43 44 45 53 54 55 F
team 7 stage 3 [A.1 B.2 C.1]: S 31 34 35 42 44 45 51 54 55 F
team 8 stage 1 [A.3 B.1 C.1]: S 33 34 35 41 44 45 51 54 55 F
team 8 stage 2 [A.1 B.2 C.3]: S 31 34 35 42 44 45 53 54 55 F
team 8 stage 3 [A.2 B.3 C.2]: S 32 34 35 43 44 45 52 54 55 F
team 9 stage 1 [A.1 B.3 C.2]: S 31 34 35 43 44 45 52 54 55 F
team 9 stage 2 [A.2 B.2 C.1]: S 32 34 35 42 44 45 51 54 55 F
team 9 stage 3 [A.3 B.1 C.3]: S 33 34 35 41 44 45 53 54 55 F
team 10 stage 1 [A.2 B.1 C.1]: S 32 34 35 41 44 45 51 54 55 F
team 10 stage 2 [A.3 B.3 C.2]: S 33 34 35 43 44 45 52 54 55 F
team 10 stage 3 [A.1 B.2 C.3]: S 31 34 35 42 44 45 53 54 55 F
team 11 stage 1 [A.1 B.2 C.3]: S 31 34 35 42 44 45 53 54 55 F
team 11 stage 2 [A.2 B.3 C.1]: S 32 34 35 43 44 45 51 54 55 F
team 11 stage 3 [A.3 B.1 C.2]: S 33 34 35 41 44 45 52 54 55 F
team 12 stage 1 [A.3 B.1 C.1]: S 33 34 35 41 44 45 51 54 55 F
team 12 stage 2 [A.1 B.3 C.2]: S 31 34 35 43 44 45 52 54 55 F
team 12 stage 3 [A.2 B.2 C.3]: S 32 34 35 42 44 45 53 54 55 F
team 13 stage 1 [A.2 B.1 C.2]: S 32 34 35 41 44 45 52 54 55 F
team 13 stage 2 [A.3 B.3 C.3]: S 33 34 35 43 44 45 53 54 55 F
team 13 stage 3 [A.1 B.2 C.1]: S 31 34 35 42 44 45 51 54 55 F
team 14 stage 1 [A.2 B.1 C.2]: S 32 34 35 41 44 45 52 54 55 F
team 14 stage 2 [A.1 B.2 C.1]: S 31 34 35 42 44 45 51 54 55 F
team 14 stage 3 [A.3 B.3 C.3]: S 33 34 35 43 44 45 53 54 55 F
team 15 stage 1 [A.2 B.3 C.1]: S 32 34 35 43 44 45 51 54 55 F
team 15 stage 2 [A.1 B.2 C.3]: S 31 34 35 42 44 45 53 54 55 F
team 15 stage 3 [A.3 B.1 C.2]: S 33 34 35 41 44 45 52 54 55 F
team 16 stage 1 [A.3 B.3 C.1]: S 33 34 35 43 44 45 51 54 55 F
team 16 stage 2 [A.1 B.1 C.2]: S 31 34 35 41 44 45 52 54 55 F
team 16 stage 3 [A.2 B.2 C.3]: S 32 34 35 42 44 45 53 54 55 F
team 17 stage 1 [A.2 B.1 C.2]: S 32 34 35 41 44 45 52 54 55 F
team 17 stage 2 [A.3 B.2 C.1]: S 33 34 35 42 44 45 51 54 55 F
team 17 stage 3 [A.1 B.3 C.3]: S 31 34 35 43 44 45 53 54 55 F
team 18 stage 1 [A.1 B.1 C.2]: S 31 34 35 41 44 45 52 54 55 F
team 18 stage 2 [A.2 B.2 C.1]: S 32 34 35 42 44 45 51 54 55 F
team 18 stage 3 [A.3 B.3 C.3]: S 33 34 35 43 44 45 53 54 55 F
team 19 stage 1 [A.3 B.2 C.3]: S 33 34 35 42 44 45 53 54 55 F
team 19 stage 2 [A.2 B.3 C.2]: S 32 34 35 43 44 45 52 54 55 F
team 19 stage 3 [A.1 B.1 C.1]: S 31 34 35 41 44 45 51 54 55 F
team 20 stage 1 [A.1 B.2 C.3]: S 31 34 35 42 44 45 53 54 55 F
team 20 stage 2 [A.3 B.3 C.2]: S 33 34 35 43 44 45 52 54 55 F
team 20 stage 3 [A.2 B.1 C.1]: S 32 34 35 41 44 45 51 54 55 F
team 21 stage 1 [A.3 B.2 C.1]: S 33 34 35 42 44 45 51 54 55 F
team 21 stage 2 [A.2 B.3 C.2]: S 32 34 35 43 44 45 52 54 55 F
team 21 stage 3 [A.1 B.1 C.3]: S 31 34 35 41 44 45 53 54 55 F
team 22 stage 1 [A.3 B.2 C.2]: S 33 34 35 42 44 45 52 54 55 F
team 22 stage 2 [A.1 B.1 C.1]: S 31 34 35 41 44 45 51 54 55 F
team 22 stage 3 [A.2 B.3 C.3]: S 32 34 35 43 44 45 53 54 55 F
team 23 stage 1 [A.1 B.2 C.2]: S 31 34 35 42 44 45 52 54 55 F
team 23 stage 2 [A.2 B.1 C.1]: S 32 34 35 41 44 45 51 54 55 F
team 23 stage 3 [A.3 B.3 C.3]: S 33 34 35 43 44 45 53 54 55 F
team 24 stage 1 [A.1 B.1 C.1]: S 31 34 35 41 44 45 51 54 55 F
team 24 stage 2 [A.3 B.3 C.2]: S 33 34 35 43 44 45 52 54 55 F
team 24 stage 3 [A.2 B.2 C.3]: S 32 34 35 42 44 45 53 54 55 F
team 25 stage 1 [A.3 B.3 C.3]: S 33 34 35 43 44 45 53 54 55 F
team 25 stage 2 [A.1 B.2 C.2]: S 31 34 35 42 44 45 52 54 55 F
team 25 stage 3 [A.2 B.1 C.1]: S 32 34 35 41 44 45 51 54 55 F
team 26 stage 1 [A.2 B.3 C.1]: S 32 34 35 43 44 45 51 54 55 F
team 26 stage 2 [A.1 B.2 C.2]: S 31 34 35 42 44 45 52 54 55 F
team 26 stage 3 [A.3 B.1 C.3]: S 33 34 35 41 44 45 53 54 55 F
team 27 stage 1 [A.2 B.2 C.2]: S 32 34 35 42 44 45 52 54 55 F
team 27 stage 2 [A.1 B.1 C.1]: S 31 34 35 41 44 45 51 54 55 F
team 27 stage 3 [A.3 B.3 C.3]: S 33 34 35 43 44 45 53 54 55 F

Shared sequences of 3 checkpoints
stage 1: 54 55 F: run 27 times, overlap 351
stage 1: 34 35 41: run 14 times, overlap 91
stage 1: 35 41 44: run 14 times, overlap 91
stage 1: 41 44 45: run 14 times, overlap 91
stage 1: 44 45 52: run 12 times, overlap 66
stage 1: 45 52 54: run 12 times, overlap 66
stage 1: 52 54 55: run 12 times, overlap 66
stage 1: S 33 34: run 12 times, overlap 66
stage 1: 33 34 35: run 12 times, overlap 66
stage 1: 44 45 51: run 10 times, overlap 45
stage 1: 45 51 54: run 10 times, overlap 45
stage 1: 51 54 55: run 10 times, overlap 45
stage 1: S 31 34: run 8 times, overlap 28
stage 1: 31 34 35: run 8 times, overlap 28
stage 1: 34 35 42: run 8 times, overlap 28
stage 1: 35 42 44: run 8 times, overlap 28
stage 1: 42 44 45: run 8 times, overlap 28
stage 1: S 32 34: run 7 times, overlap 21
stage 1: 32 34 35: run 7 times, overlap 21
stage 1: 44 45 53: run 5 times, overlap 10
stage 1: 45 53 54: run 5 times, overlap 10
stage 1: 53 54 55: run 5 times, overlap 10
stage 1: 34 35 43: run 5 times, overlap 10
stage 1: 35 43 44: run 5 times, overlap 10
stage 1: 43 44 45: run 5 times, overlap 10
stage 2: 54 55 F: run 27 times, overlap 351
stage 2: S 32 34: run 11 times, overlap 55
stage 2: 32 34 35: run 11 times, overlap 55
stage 2: 34 35 42: run 11 times, overlap 55
stage 2: 35 42 44: run 11 times, overlap 55
stage 2: 42 44 45: run 11 times, overlap 55
stage 2: 34 35 43: run 11 times, overlap 55
stage 2: 35 43 44: run 11 times, overlap 55
stage 2: 43 44 45: run 11 times, overlap 55
stage 2: S 31 34: run 10 times, overlap 45
stage 2: 31 34 35: run 10 times, overlap 45
stage 2: 44 45 51: run 10 times, overlap 45
stage 2: 45 51 54: run 10 times, overlap 45
stage 2: 51 54 55: run 10 times, overlap 45
stage 2: 44 45 52: run 10 times, overlap 45
stage 2: 45 52 54: run 10 times, overlap 45
stage 2: 52 54 55: run 10 times, overlap 45
stage 2: 44 45 53: run 7 times, overlap 21
stage 2: 45 53 54: run 7 times, overlap 21
stage 2: 53 54 55: run 7 times, overlap 21
stage 2: S 33 34: run 6 times, overlap 15
stage 2: 33 34 35: run 6 times, overlap 15
stage 2: 34 35 41: run 5 times, overlap 10
stage 2: 35 41 44: run 5 times, overlap 10
stage 2: 41 44 45: run 5 times, overlap 10
stage 3: 54 55 F: run 27 times, overlap 351
stage 3: 44 45 53: run 15 times, overlap 105
stage 3: 45 53 54: run 15 times, overlap 105
stage 3: 53 54 55: run 15 times, overlap 105
stage 3: 34 35 43: run 11 times, overlap 55
stage 3: 35 43 44: run 11 times, overlap 55
stage 3: 43 44 45: run 11 times, overlap 55
stage 3: S 33 34: run 9 times, overlap 36
stage 3: 33 34 35: run 9 times, overlap 36
stage 3: S 32 34: run 9 times, overlap 36
stage 3: 32 34 35: run 9 times, overlap 36
stage 3: S 31 34: run 9 times, overlap 36
stage 3: 31 34 35: run 9 times, overlap 36
stage 3: 34 35 42: run 8 times, overlap 28
stage 3: 35 42 44: run 8 times, overlap 28
stage 3: 42 44 45: run 8 times, overlap 28
stage 3: 34 35 41: run 8 times, overlap 28
stage 3: 35 41 44: run 8 times, overlap 28
stage 3: 41 44 45: run 8 times, overlap 28
stage 3: 44 45 51: run 7 times, overlap 21
stage 3: 45 51 54: run 7 times, overlap 21
stage 3: 51 54 55: run 7 times, overlap 21
stage 3: 44 45 52: run 5 times, overlap 10
stage 3: 45 52 54: run 5 times, overlap 10
stage 3: 52 54 55: run 5 times, overlap 10

Total overlap: 3913
Pairs on identical courses, by stage: 13 14 16
