"""Makes plans to test and time with, as in `python3 test/plans.py butterfly 1 > tmp/plan.txt`."""
import random
import sys
from itertools import count


def relay(seed, teams=2000, stages=7, forks=6, loops=0, own_loops=False):
    """Each stage visits each fork, and a butterfly of `loops` loops halfway round."""
    rng = random.Random(seed)
    codes = count(31)

    def checkpoints(most):
        return " ".join(str(next(codes)) for _ in range(rng.randint(1, most)))

    lines, route = [], ["S"]
    for fork in range(forks):
        lines.append(f"fork X{fork}: " + " | ".join(checkpoints(3) for _ in range(stages)))
        route += [f"X{fork}", *checkpoints(2).split()]
        if fork == (forks - 1) // 2:
            route += ["LOOP", route[-1]] * loops

    names = [f"L{stage}" if own_loops else "L" for stage in range(stages)]
    if loops:
        branches = " | ".join(f"{next(codes)} {checkpoints(2)}" for _ in range(loops))
        lines += [f"fork {name}: {branches}" for name in dict.fromkeys(names)]
    lines += ["stage " + " ".join(route + ["F"]).replace("LOOP", name) for name in names]
    declared = " ".join(map(str, range(31, next(codes))))
    return "\n".join([f"teams {teams}", f"checkpoints S F {declared}", *lines, ""])


def tangle(seed, teams, stages, visits):
    """The branches share their checkpoints, and each stage visits each fork `visits` times."""
    rng = random.Random(seed)
    lines = [f"teams {teams}", "checkpoints S F H a b c d e"]
    for fork in "XYZ":
        branches = (" ".join(rng.sample("abcde", rng.randint(1, 3))) for _ in range(stages))
        lines.append(f"fork {fork}: " + " | ".join(branches))
    return "\n".join(lines + ["stage S H " + "X H Y H Z H " * visits + "F"] * stages + [""])


KINDS = {
    "large": relay,
    "butterfly": lambda seed: relay(seed, loops=2),
    "own-butterflies": lambda seed: relay(seed, loops=2, own_loops=True),
    "three-loops": lambda seed: relay(seed, teams=300, loops=3),
    "few-teams": lambda seed: relay(seed, teams=30),
    "wide": lambda seed: relay(seed, teams=300, stages=12, forks=4),
    "long": lambda seed: relay(seed, teams=100, stages=4, forks=40),
    "tangle": lambda seed: tangle(seed, teams=300, stages=3, visits=1),
    "laps": lambda seed: tangle(seed, teams=10, stages=3, visits=100),
}

if __name__ == "__main__":
    print(KINDS[sys.argv[1]](int(sys.argv[2])), end="")
