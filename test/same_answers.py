#!/usr/bin/env python3
"""Checks that large and unusual plans keep their output, so that tuning can't change it unnoticed."""
import hashlib
import sys

sys.dont_write_bytecode = True
from plans import KINDS
from program import closing_figures, run

# For each kind of plan and seed, at --length 3 and at --length 6: the overlap that the search reaches
# before it separates any rivals, and the start of the output's SHA-256.
EXPECTED = {
    ("large", 1): ((54416555, "6f6bd942386d2055"), (12717891, "55ec7a8d6b4526a9")),
    ("large", 2): ((38424575, "9e42628a76cb7c0c"), (9705430, "fdfe1ce43c310714")),
    ("large", 3): ((35286735, "eaedd2b9b2527751"), (7792234, "39c1e5a900295c3a")),
    ("butterfly", 1): ((133081827, "7027d4030343684d"), (40001085, "7f1721e1a2458174")),
    ("butterfly", 2): ((135368576, "c0cd6ccde091d29b"), (49037161, "ea02f2279eab9eb5")),
    ("butterfly", 3): ((113952007, "14f362386bcab913"), (34813036, "a04f3bf17ce215f5")),
    ("own-butterflies", 1): ((133081827, "5ef7d92cc62ac299"), (40001085, "7431f75797b500b5")),
    ("own-butterflies", 2): ((135368576, "748308a4f8ec7c5e"), (49037161, "15197fd2f6c136bd")),
    ("own-butterflies", 3): ((113952007, "388e52f3ed1137d2"), (34813036, "eb5506f270daf2cb")),
    ("three-loops", 1): ((3946720, "f6bd45f5bbeedc61"), (1056730, "3e592cead8ee4b5e")),
    ("few-teams", 1): ((10095, "c0e87e100bb1ffd0"), (1550, "df7585975f4e0ff2")),
    ("wide", 1): ((538807, "06b7786dcd706e86"), (88687, "fecafa55e2051470")),
    ("long", 1): ((621729, "1508970ff702080d"), (210020, "0b2d5be93e42c7ba")),
    ("tangle", 1): ((411679, "3465aab152ed0b38"), (82467, "9d8f5e3eb859599f")),
    ("laps", 1): ((2758421, "9d23fc5e458d1aa3"), (257881, "40f4cdfaf0c5f0ce")),
}

for (kind, seed), answers in EXPECTED.items():
    for length, (overlap, digest) in zip((3, 6), answers):
        report = run(KINDS[kind](seed), "--seed", seed, "--length", length)
        assert closing_figures(report).overlap == overlap, (kind, seed, length)
        assert hashlib.sha256(report.encode()).hexdigest().startswith(digest), (kind, seed, length)

# A butterfly that the stages share is balanced just as well as a separate fork for each stage.
for seed in 1, 2, 3:
    shared, separate = EXPECTED["butterfly", seed], EXPECTED["own-butterflies", seed]
    assert [overlap for overlap, _ in shared] == [overlap for overlap, _ in separate], seed
