#!/usr/bin/env python3
"""Checks that large and unusual plans still get the output that they got before any tuning."""
import hashlib
import os
import subprocess
import sys

sys.dont_write_bytecode = True
from plans import KINDS

# For each kind of plan and seed, the start of the output's SHA-256 at --length 3 and at --length 6.
EXPECTED = {
    ("large", 1): ("5b801c7a9092ae8d", "265d37e17aded9ac"),
    ("large", 2): ("bdce6d927b92cc3d", "60d4eaefaf4fd799"),
    ("large", 3): ("3ba74709e34adf73", "6be4462d139d451a"),
    ("butterfly", 1): ("0da5f024eac6c346", "10d3c9755a062903"),
    ("butterfly", 2): ("41d1d96eab6007a4", "eee3a4f211dcbf25"),
    ("butterfly", 3): ("cf56aef6e89bc525", "5d2719a7f23209ae"),
    ("own-butterflies", 1): ("e5fee70165435aa8", "a5d25ce1e4df93d4"),
    ("own-butterflies", 2): ("6a938817d1ff103a", "cbb9abba9f82331b"),
    ("own-butterflies", 3): ("a41d5e8901f9e747", "93c5574c365a000c"),
    ("three-loops", 1): ("8f042168c6dd0514", "bb267ecd44696464"),
    ("few-teams", 1): ("997b342906391c7a", "4ce222adb6411a69"),
    ("wide", 1): ("d7a9a5a08c3d3b4e", "7a7ed80d36108995"),
    ("long", 1): ("1d1b11994199da1f", "7940821852817ab7"),
    ("tangle", 1): ("d50dcaebc7d645a2", "47c5d5d8bf3f99e4"),
    ("laps", 1): ("c07e3f495b1955c1", "64e7b20fcc16ce26"),
}

for (kind, seed), digests in EXPECTED.items():
    for length, digest in zip((3, 6), digests):
        command = [os.environ["PROGRAM"], "--seed", str(seed), "--length", str(length)]
        output = subprocess.check_output(command, input=KINDS[kind](seed).encode())
        up_to_total = b"".join(output.splitlines(keepends=True)[:-1])
        assert hashlib.sha256(up_to_total).hexdigest().startswith(digest), (kind, seed, length)
