#!/usr/bin/env python3
"""Balances a relay as large as any real one, and recounts what's printed."""
import sys
from collections import Counter
from itertools import count

sys.dont_write_bytecode = True
from program import closing_figures, run

TEAMS, STAGES, FORKS, LENGTH = 2000, 7, 5, 3


def make_plan():
    codes = count(31)
    forks, steps = [], ["S"]
    for fork in range(FORKS):
        branches = [" ".join(str(next(codes)) for _ in range(n % 4)) or "-" for n in range(STAGES)]
        forks.append(f"fork X{fork}: {' | '.join(branches)}")
        steps += [f"X{fork}", str(next(codes))]
    names = " ".join(map(str, range(31, next(codes))))

    # The first two stages also run a loop twice, so a runner there can repeat a sequence.
    forks.append("fork Loop: p q | r")
    stages = [steps + ["H", "Loop", "H", "Loop", "H"] * (stage < 2) + ["F"] for stage in range(STAGES)]
    lines = [f"teams {TEAMS}", f"checkpoints S F H p q r {names}", *forks]
    return "\n".join(lines + ["stage " + " ".join(stage) for stage in stages])


def checked_overlap(*options):
    report = run(make_plan(), "--length", LENGTH, *options)
    lines = report.splitlines()
    courses = [line.split() for line in lines if line.startswith("team ")]
    assert len(courses) == TEAMS * STAGES

    legs = [Counter() for _ in range(TEAMS)]
    passes, overlaps = Counter(), Counter()
    runners, identical = Counter(), [0] * STAGES
    for words in courses:
        team, stage = int(words[1]), int(words[3])
        course = " ".join(words).split(": ")[1].split()
        legs[team - 1].update(zip(course, course[1:]))
        identical[stage - 1] += runners[stage, tuple(course)]
        runners[stage, tuple(course)] += 1
        starts = range(len(course) - LENGTH + 1)
        keys = [f"stage {stage}: {' '.join(course[at:at + LENGTH])}" for at in starts]
        for key in keys:
            overlaps[key] += passes[key]
        passes.update(keys)

    assert all(each == legs[0] for each in legs)
    expected = [f"{key}: run {passes[key]} times, overlap {n}" for key, n in overlaps.items() if n]
    assert sorted(line for line in lines if line.startswith("stage ")) == sorted(expected)
    total = sum(overlaps.values())
    assert closing_figures(report) == (total, identical) and "Kept: " not in report
    return total


assert checked_overlap() < checked_overlap("--rounds", "0")
