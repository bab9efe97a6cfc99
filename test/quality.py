#!/usr/bin/env python3
"""Checks that large relays are balanced nearly as well as any draw could be."""
import sys
from itertools import count

sys.dont_write_bytecode = True
from program import closing_figures, run


def layout(forks, branch_size, gap):
    """For each place along a course, the fork that decides its checkpoint, or None."""
    return [None] + [owner for fork in range(forks) for owner in [fork] * branch_size + [None] * gap]


def make_plan(teams, stages, forks, branch_size, gap):
    """Every stage has the same route, and every fork has a branch of one size for each stage."""
    codes = count(31)

    def checkpoints(size):
        return " ".join(str(next(codes)) for _ in range(size))

    lines = [f"fork X{fork}: " + " | ".join(checkpoints(branch_size) for _ in range(stages))
             for fork in range(forks)]
    lines += ["stage S " + " ".join(f"X{fork} {checkpoints(gap)}" for fork in range(forks))] * stages
    declared = " ".join(map(str, range(31, next(codes))))
    return "\n".join([f"teams {teams}", f"checkpoints S {declared}", *lines])


def lower_bound(teams, stages, owners, length):
    """At best, the teams are spread evenly over the sequences that can start at each place."""
    total = 0
    for start in range(len(owners) - length + 1):
        ways = stages ** len(set(owners[start:start + length]) - {None})
        each, extra = divmod(teams, ways)
        total += ways * each * (each - 1) // 2 + extra * each
    return stages * total


# Teams, stages, forks, branch size, gap and --length. The last number is the percentage of the
# deal's excess over the bound that may remain. No draw need reach the bound, so it isn't always 0.
RELAYS = [
    (2000, 7, 6, 2, 2, 3, 0),
    (2000, 7, 6, 2, 1, 3, 0),
    (2000, 7, 6, 1, 1, 6, 0),
    (2000, 7, 6, 2, 1, 6, 1),
    (400, 10, 4, 2, 1, 4, 2),
    (300, 3, 8, 1, 1, 7, 2),
    (100, 4, 20, 3, 1, 3, 4),
    (30, 3, 4, 2, 1, 5, 0),
]

for relay in RELAYS:
    teams, stages, forks, branch_size, gap, length, percent = relay
    plan = make_plan(teams, stages, forks, branch_size, gap)
    bound = lower_bound(teams, stages, layout(forks, branch_size, gap), length)
    for seed in range(1, 4):
        options = ["--length", length, "--seed", seed]
        dealt = closing_figures(run(plan, *options, "--rounds", 0)).overlap - bound
        balanced = closing_figures(run(plan, *options)).overlap - bound
        assert dealt > 0 and 0 <= 100 * balanced <= percent * dealt, (relay, seed, dealt, balanced)
