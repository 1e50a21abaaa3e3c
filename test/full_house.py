#!/usr/bin/env python3
"""Runs the built program on sixteen friends, and checks the rules against what it prints."""

import json
import os
import random
import re
import subprocess
import sys
from collections import Counter
from itertools import combinations
from pathlib import Path

sys.dont_write_bytecode = True
sys.path.insert(0, str(Path(__file__).resolve().parent.parent / "legacy"))

import old_script

NAMES = [f"friend{n}" for n in range(16)]


def make_night(rng, seats, has_wishes, last_side_size):
    roles = {f"role{n}": count for n, count in enumerate(seats)}
    played = rng.sample(NAMES, 2 * last_side_size)
    paired = rng.sample(NAMES, 5)
    return {
        "roles": roles,
        "friends": [{"name": name, "refuses": rng.sample(list(roles), int(has_wishes))} for name in NAMES],
        "together": [paired[:2], paired[1:3], paired[3:]] if has_wishes else [],
        "last_night": {"red": played[:last_side_size], "blue": played[last_side_size:]},
    }


def make_scores(rng, roles, count):
    skill = {(name, role): rng.uniform(0, 100) for name in NAMES for role in roles}
    return [(*key, round(skill[key] + rng.uniform(-20, 20), 1)) for key in rng.choices(list(skill), k=count)]


def run(night, scores):
    Path("tonight.json").write_text(json.dumps(night))
    Path("scores.csv").write_text("name,role,score\n" + "".join("%s,%s,%s\n" % row for row in scores))
    command = [os.environ["PROGRAM"], "tonight.json", "scores.csv"]
    return subprocess.run(command, stdout=subprocess.PIPE, text=True, check=True, timeout=120).stdout


def check(night, scores, output):
    ratings = old_script.derive_ratings(NAMES, night["roles"], scores)
    refusals = {friend["name"]: friend["refuses"] for friend in night["friends"]}
    *sections, summary = [section.splitlines() for section in output.split("\n\n")]
    red, blue = [[row.split() for row in section[1:]] for section in sections[:2]]
    bench = [row.strip() for section in sections[2:] for row in section[1:]]
    teams = [{name for _, name, _ in side} for side in (red, blue)]

    assert sorted([name for _, name, _ in red + blue] + bench) == sorted(NAMES)
    for side in (red, blue):
        assert Counter(role for role, _, _ in side) == night["roles"]
        assert all(role not in refusals[name] and int(rating) == ratings[name][role] for role, name, rating in side)
    for party in night["together"]:
        assert any(set(party) <= place for place in [*teams, set(bench)])

    totals = [sum(int(rating) for _, _, rating in side) for side in (red, blue)]
    assert [section[0] for section in sections[:2]] == [f"Red, rated {totals[0]}", f"Blue, rated {totals[1]}"]

    picks = old_script.draft(ratings, night["roles"], refusals)
    old_lead = sum(ratings[name][role] * (1 if side == "red" else -1) for name, (side, role) in picks.items())
    old_pairs = [pair for team in night["last_night"].values() for pair in combinations(team, 2)]
    repeats = sum(set(pair) <= team for pair in old_pairs for team in teams)
    gap, old_gap, printed_repeats = [int(re.search(r": (\d+)", line)[1]) for line in summary]
    assert (gap, old_gap, printed_repeats) == (abs(totals[0] - totals[1]), abs(old_lead), repeats)
    assert gap <= old_gap or "not legal" in summary[1]


# Eight different roles with no wishes give the most lineups, and a bench with newcomers the most shapes.
rng = random.Random(1)
for seats, has_wishes, last_side_size, score_count in [
    ([1] * 8, False, 8, 100_000),
    ([1] * 7, False, 4, 500),
    ([1] * 8, True, 5, 500),
    ([1, 2, 2], True, 5, 500),
    ([8], False, 8, 500),
]:
    night = make_night(rng, seats, has_wishes, last_side_size)
    scores = make_scores(rng, night["roles"], score_count)
    output = run(night, scores)
    print(output)
    check(night, scores, output)
