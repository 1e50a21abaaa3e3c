#!/usr/bin/env python3
"""The command keeps the old script's ratings. Each reads the scores with its own code, so this runs
both on the same untidy files, and compares the ratings that they print."""

import csv
import json
import os
import random
import subprocess
import sys
from pathlib import Path

OLD_SCRIPT = Path(__file__).resolve().parent.parent / "legacy" / "old_script.py"
NAMES = ["Ann", "Anne", "Ann Marie", "Zoë", "李雷", "Cy, Jr.", '"Bo"', "42"]
SPACES = [c for c in map(chr, range(sys.maxunicode + 1)) if c.isspace()]

# These can't be seen either, but they aren't spaces, so they make a different name.
NEAR_SPACES = ["\u180e", "\u200b", "\u200e", "\u2060", "\ufeff"]


def write_scores(rng, padding):
    def padded(cell):
        return padding * rng.choice([0, 0, 1, 2]) + cell + padding * rng.choice([0, 0, 1, 2])

    columns = rng.sample(["name", "role", "score", "note"], 4)
    quoting = rng.choice([csv.QUOTE_MINIMAL, csv.QUOTE_ALL])
    with open("scores.csv", "w", encoding=rng.choice(["utf-8", "utf-8-sig"]), newline="") as file:
        writer = csv.DictWriter(file, columns, quoting=quoting)
        writer.writeheader()
        for _ in range(80):
            name, role = rng.choice(NAMES + ["ann", "Gone"]), rng.choice(["tank", "tank", "healer"])
            writer.writerow({"name": padded(name), "role": padded(role), "score": rng.randint(-40, 40) / 4})


def printed_ratings(*command):
    """In both outputs, a player's line ends with the role, the name and the rating."""
    output = subprocess.run([*command, "tonight.json", "scores.csv"], capture_output=True, check=True, timeout=120)
    players = [line.partition(" tank ")[2] for line in output.stdout.decode().splitlines()]
    return {name.strip(): int(rating) for name, _, rating in (player.rpartition(" ") for player in players if player)}


# There's one role and no bench, so both print everyone's rating for it.
Path("tonight.json").write_text(json.dumps({"roles": {"tank": 4}, "friends": [{"name": name} for name in NAMES]}))
rng = random.Random(1)
misread = []
for padding in ["", *SPACES, *NEAR_SPACES]:
    write_scores(rng, padding)
    old_ratings = printed_ratings(sys.executable, "-X", "utf8", OLD_SCRIPT)
    assert sorted(old_ratings) == sorted(NAMES)
    if printed_ratings(os.environ["PROGRAM"]) != old_ratings:
        misread.append(padding)

assert not misread, f"the ratings differ for {len(misread)} kinds of padding: {ascii(misread)}"
