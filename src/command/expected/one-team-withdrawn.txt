Courses
team 101 stage 1 [A.1 B.1]: S 31 M 41 F
team 101 stage 2 [A.2 B.2]: S 32 33 M 42 F
team 103 stage 1 [A.2 B.2]: S 32 33 M 42 F
team 103 stage 2 [A.1 B.1]: S 31 M 41 F

Shared sequences of 3 checkpoints

Total overlap: 0
Pairs on identical courses, by stage: 0 0

Kept: 101 103
New: none
Withdrawn: 102
