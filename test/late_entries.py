#!/usr/bin/env python3
"""Checks that late entries get good courses quickly, and leave the kept ones alone."""
import sys
import time
from collections import Counter
from itertools import permutations, product
from pathlib import Path
from random import Random

sys.dont_write_bytecode = True
from plans import KINDS
from program import EXAMPLES, course_lines, run, run_with_warnings, score

CLUB = (EXAMPLES / "club.txt").read_text()


def runners(report):
    """Returns each course with its stage."""
    return [(int(line.split()[3]), tuple(line.split(": ")[1].split())) for line in course_lines(report)]


def sequences(courses, length):
    return [(stage, course[at:at + length]) for stage, course in courses
            for at in range(len(course) - length + 1)]


def pairs(items):
    return sum(n * (n - 1) // 2 for n in Counter(items).values())


def club_score(courses):
    """No runner of this relay repeats a sequence, so any two passes are by rivals."""
    return pairs(sequences(courses, 3)), pairs(courses)


def club_choices():
    """Returns the 36 ways that one team can run the relay."""
    for a, b in product(permutations(["31", "32 33", "34"]), permutations(["41", "42 43", ""])):
        yield [(n + 1, tuple(f"S {a[n]} 35 {b[n]} 44 {end}".split()))
               for n, end in enumerate(["F", "F", "50 F"])]


# One late entry gets the best courses open to it, after a balanced draw or a random one.
for teams, rounds in product((5, 60, 600), (200, 0)):
    earlier = run(CLUB.replace("teams 6", f"teams {teams}"), "--rounds", rounds)
    Path("draw.txt").write_text(earlier)
    kept = runners(earlier)
    best = min(club_score(kept + choice) for choice in club_choices())
    for seed in range(1, 21):
        report = run(CLUB.replace("teams 6", f"teams {teams + 1}"), "--keep", "draw.txt", "--seed", seed)
        assert course_lines(report)[:-3] == course_lines(earlier), (teams, rounds, seed)
        assert score(report) == club_score(runners(report)) == best, (teams, rounds, seed)

# Adding 20 teams to 2,000 takes under a second. The best of five runs counts, as others may be busy.
for kind, length in product(("large", "butterfly"), (3, 6)):
    plan = KINDS[kind](2)
    earlier = run(plan.replace("teams 2000", "bibs 11-2010"), "--length", length)
    Path("draw.txt").write_text(earlier)
    later, options = plan.replace("teams 2000", "teams 2020"), ("--keep", "draw.txt", "--length", length)
    times = []
    for _ in range(5):
        start = time.monotonic()
        report = run(later, *options)
        times.append(time.monotonic() - start)

    assert min(times) < 1, (kind, length, times)
    assert course_lines(report)[70:-70] == course_lines(earlier), (kind, length)
    assert report.endswith("\n\nKept: 11-2010\nNew: 1-10 2011-2020\nWithdrawn: none\n"), (kind, length)
    assert score(report) < score(run(later, *options, "--rounds", 0)), (kind, length)

# Every late entry gets a withdrawn team's maps: 3 of 50 teams, twenty times over, and then all but one
# of 50,000. The replace lines may stay in the plan afterward, and each then gets a warning.
for seed, (teams, count) in enumerate([(50, 3)] * 20 + [(50_000, 49_999)]):
    earlier = run(CLUB.replace("teams 6", f"teams {teams}"), "--seed", seed)
    Path("draw.txt").write_text(earlier)
    heirs = dict(zip(Random(seed).sample(range(1, teams + 1), count), range(teams + 1, 2 * teams)))
    bibs = " ".join(str(heirs.get(bib, bib)) for bib in range(1, teams + 1))
    plan = CLUB.replace("teams 6", f"bibs {bibs}")
    plan += "".join(f"replace {gone} with {late}\n" for gone, late in heirs.items())
    report = run(plan, "--keep", "draw.txt")
    lines = [line.split(" ", 2) for line in course_lines(earlier)]
    expected = [f"team {heirs.get(int(bib), bib)} {rest}" for _, bib, rest in lines]
    assert sorted(course_lines(report)) == sorted(expected), seed
    replaced = "".join(f"Replaced: {gone} with {heirs[gone]}\n" for gone in sorted(heirs))
    assert report.endswith(f"\nNew: none\nWithdrawn: none\n{replaced}"), seed
    Path("draw2.txt").write_text(report)
    again, warnings = run_with_warnings(plan, "--keep", "draw2.txt")
    assert course_lines(again) == course_lines(report), seed
    assert warnings == [
        f"forks: draw2.txt: team {heirs[gone]} already has courses, "
        f"so it keeps them and takes nothing from {gone} in this run" for gone in sorted(heirs)], seed
