Courses
team 1 stage 1 []: Start 31 32 31 32 Mål
team 2 stage 1 []: Start 31 32 31 32 Mål

Shared sequences of 2 checkpoints
stage 1: 31 32: run 4 times, overlap 4
stage 1: Start 31: run 2 times, overlap 1
stage 1: 32 31: run 2 times, overlap 1
stage 1: 32 Mål: run 2 times, overlap 1

Total overlap: 7
Pairs on identical courses, by stage: 1
