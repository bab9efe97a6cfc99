#!/usr/bin/env python3
"""Checks what the default options reach on some fixed plans, seed by seed."""
import sys
from concurrent.futures import ThreadPoolExecutor

sys.dont_write_bytecode = True
from plans import relay
from program import EXAMPLES, run, score


def results(plan, seeds):
    """Returns the total overlap and the pairs on identical courses, for each seed from 1."""
    with ThreadPoolExecutor(4) as pool:
        return list(pool.map(lambda seed: score(run(plan, "--seed", seed)), range(1, seeds + 1)))


# No draw has less overlap than these, in which each fork is shared out evenly.
far_forks = (EXAMPLES / "far-forks.txt").read_text()
found = results(far_forks.replace("teams 27", "teams 20"), 20)
assert found == [(1938, 0)] * 20, found

found = results(far_forks, 20)
assert all(overlap == 3645 and pairs <= 4 for overlap, pairs in found), found

found = results(relay(1, 400, 4, 5), 20)
assert all(pairs == 0 for _, pairs in found), found

found = results((EXAMPLES / "club.txt").read_text(), 100)
assert found.count((45, 0)) >= 95, found
