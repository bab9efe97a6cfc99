# No sequence of 3 checkpoints reaches from one fork to the next. Each stage has 27 courses.
teams 27
checkpoints S F 31 32 33 34 35 41 42 43 44 45 51 52 53 54 55
fork A: 31 | 32 | 33
fork B: 41 | 42 | 43
fork C: 51 | 52 | 53
stage S A 34 35 B 44 45 C 54 55 F
stage S A 34 35 B 44 45 C 54 55 F
stage S A 34 35 B 44 45 C 54 55 F
