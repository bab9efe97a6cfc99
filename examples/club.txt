# A three-stage relay for six clubs.
teams 6
checkpoints S F 31 32 33 34 35 41 42 43 44 50

fork A: 31 | 32 33 | 34
fork B: 41 | 42 43 | -

stage S A 35 B 44 F
stage S A 35 B 44 F
stage S A 35 B 44 50 F   # the last stage is longer
