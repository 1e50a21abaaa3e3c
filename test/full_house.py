#!/usr/bin/env python3
"""Runs the built program on up to sixteen friends, and checks what it prints against a plain model."""

import json
import os
import random
import re
import subprocess
import sys
from collections import Counter
from pathlib import Path

sys.dont_write_bytecode = True
sys.path.insert(0, str(Path(__file__).resolve().parent.parent / "legacy"))

import old_script
import plain_model

NAMES = [f"friend{n}" for n in range(16)]


def make_night(rng, seats, has_wishes, last_side_size):
    roles = {f"role{n}": count for n, count in enumerate(seats)}
    played = rng.sample(NAMES, 2 * last_side_size)
    paired = rng.sample(NAMES, 5)
    return {
        "roles": roles,
        "friends": [{"name": name, "refuses": rng.sample(list(roles), int(has_wishes))} for name in NAMES],
        "together": [paired[:2], paired[1:3], paired[3:]] if has_wishes else [],
        "last_night": {"red": played[:last_side_size], "blue": played[last_side_size:]},
    }


def make_fussy_night(rng, spare_seats=(0, 0, 0, 1, 2)):
    """Long lists of wishes leave few lineups, so the best gap is often above 0, or there's none."""
    names = rng.sample(NAMES, rng.randint(8, 16))
    side_size = len(names) // 2 - rng.choice(spare_seats)
    role_count = rng.randint(1, 8)
    roles = Counter(f"role{rng.randrange(role_count)}" for _ in range(side_size))
    chance = min(rng.choice([0.4, 0.6]), (len(roles) - 1) / 8)
    played = rng.sample(NAMES, 2 * side_size)
    return {
        "roles": dict(roles),
        "friends": [{"name": name, "refuses": [role for role in roles if rng.random() < chance]} for name in names],
        "together": [rng.sample(names, rng.randint(2, 4)) for _ in range(rng.randint(1, 4))],
        "last_night": {"red": played[:side_size], "blue": played[side_size:]},
    }


def make_scores(rng, roles, count):
    skill = {(name, role): rng.uniform(0, 100) for name in NAMES for role in roles}
    return [(*key, round(skill[key] + rng.uniform(-20, 20), 1)) for key in rng.choices(list(skill), k=count)]


def run(night, scores):
    Path("tonight.json").write_text(json.dumps(night))
    Path("scores.csv").write_text("name,role,score\n" + "".join("%s,%s,%s\n" % row for row in scores))
    command = [os.environ["PROGRAM"], "tonight.json", "scores.csv"]
    return subprocess.run(command, capture_output=True, text=True, timeout=120)


def check_report(night, ratings, best, output):
    *sections, summary = [section.splitlines() for section in output.split("\n\n")]
    red, blue = [[row.split() for row in section[1:]] for section in sections[:2]]
    bench = [row.strip() for section in sections[2:] for row in section[1:]]
    picks = {name: (side, role) for side, rows in [("red", red), ("blue", blue)] for role, name, _ in rows}

    assert sorted([name for _, name, _ in red + blue] + bench) == sorted(ratings)
    assert plain_model.is_legal(night, picks)
    assert all(int(rating) == ratings[name][role] for role, name, rating in red + blue)

    totals = [sum(int(rating) for _, _, rating in side) for side in (red, blue)]
    assert [section[0] for section in sections[:2]] == [f"Red, rated {totals[0]}", f"Blue, rated {totals[1]}"]

    repeats = sum(plain_model.repeats_in(night, {name for _, name, _ in side}) for side in (red, blue))
    gap, old_gap, *printed_repeats = [int(re.search(r": (\d+)", line)[1]) for line in summary]
    has_last_night = any(name in ratings for team in night["last_night"].values() for name in team)
    assert (gap, repeats) == best and gap == abs(totals[0] - totals[1])
    assert printed_repeats == [repeats] * has_last_night

    old_picks = old_script.draft(ratings, night["roles"], plain_model.refusals_of(night))
    old_lead = sum(ratings[name][role] * (1 if side == "red" else -1) for name, (side, role) in old_picks.items())
    is_old_legal = plain_model.is_legal(night, old_picks)
    assert old_gap == abs(old_lead) and is_old_legal == ("not legal" not in summary[1])
    assert gap <= old_gap or not is_old_legal


def check(night, scores):
    """Returns the night's best gap, or None if it has no lineup."""
    ratings = old_script.derive_ratings([friend["name"] for friend in night["friends"]], night["roles"], scores)
    best = plain_model.best_cost(night, ratings)
    result = run(night, scores)
    try:
        if best is None:
            assert (result.returncode, result.stdout) == (1, "") and "no lineup" in result.stderr
            return None
        assert result.returncode == 0
        check_report(night, ratings, best, result.stdout)
        plain_model.check_benched(night, result.stderr)
        return best[0]
    except Exception:
        print(json.dumps(night), f"The model's best is {best}.", result.stdout, result.stderr, sep="\n")
        raise


# Eight different roles with no wishes give the most lineups, and a bench with newcomers the most shapes.
rng = random.Random(1)
for seats, has_wishes, last_side_size, score_count in [
    ([1] * 8, False, 8, 100_000),
    ([1] * 7, False, 4, 500),
    ([1] * 8, True, 5, 500),
    ([1, 2, 2], True, 5, 500),
    ([8], False, 8, 500),
]:
    night = make_night(rng, seats, has_wishes, last_side_size)
    assert check(night, make_scores(rng, night["roles"], score_count)) is not None

fussy_nights = [make_fussy_night(rng) for _ in range(120)]
gaps = [check(night, make_scores(rng, night["roles"], 500)) for night in fussy_nights]
kinds = Counter("no lineup" if gap is None else "uneven" if gap else "even" for gap in gaps)
print(kinds)
assert all(kinds[kind] >= 20 for kind in ("no lineup", "uneven", "even"))

# With a long bench and many wishes, some friends often have no place in any lineup.
crowded_nights = [make_fussy_night(rng, spare_seats=[1, 2, 3]) for _ in range(60)]
playable = [night for night in crowded_nights if check(night, make_scores(rng, night["roles"], 500)) is not None]
kinds = Counter(bool(plain_model.never_playing(night)) for night in playable)
print(kinds)
assert kinds[True] >= 10 and kinds[False] >= 10
