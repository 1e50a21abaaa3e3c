#!/usr/bin/env python3
"""Runs the built program on up to sixteen friends and a season of up to a thousand nights. It checks the
time, the lineup against a plain model, and the file that's saved."""

import json
import os
import random
import subprocess
import sys
from collections import Counter
from pathlib import Path

sys.dont_write_bytecode = True
sys.path.insert(0, str(Path(__file__).resolve().parent.parent / "legacy"))

import old_script
import plain_model

NAMES = [f"friend{n}" for n in range(16)]


def make_night(rng, names, seats, fussiness):
    roles = {f"role{n}": count for n, count in enumerate(seats)}
    friends = []
    for name in names:
        refuses = [role for role in roles if rng.random() < fussiness * (len(roles) - 1) / 8]
        likes = [role for role in roles if role not in refuses and rng.random() < 0.2]
        friends.append({"name": name, "refuses": refuses, "likes": likes})
    together = [rng.sample(names, rng.randint(2, 4)) for _ in range(rng.randint(1, 3) if fussiness else 0)]
    return {"roles": roles, "friends": friends, "together": together}


def make_season(rng, length, side_size):
    season = []
    for n in range(length):
        came = rng.sample(NAMES, min(16, 2 * side_size + rng.randint(0, 2)))
        red, blue, out = came[:side_size], came[side_size : 2 * side_size], came[2 * side_size :]
        season.append({"night": f"night {n}", "red": red, "blue": blue, "out": out})
    return season


def save_tonight():
    command = [os.environ["PROGRAM"], "tonight.json", "scores.csv", "--season", "season.json", "--save", "tonight"]
    start = os.times()
    result = subprocess.run(command, capture_output=True, text=True, timeout=120)
    end = os.times()  # Processor time, so that other tests on the machine don't count.
    assert end.children_user + end.children_system - start.children_user - start.children_system < 10
    return result, json.loads(Path("season.json").read_text())


def check_report(night, ratings, streaks, best, output):
    """Returns the night that should have been saved."""
    *sections, summary = [section.splitlines() for section in output.split("\n\n")]
    rows = [[row.split() for row in section[1:]] for section in sections[:2]]
    picks = {name: (side, role) for side, side_rows in zip(["red", "blue"], rows) for role, name, _ in side_rows}
    red, blue = [[name for name in ratings if name in picks and picks[name][0] == side] for side in ("red", "blue")]
    out = [name for name in ratings if name not in picks]
    assert plain_model.is_legal(night, picks) and next(name for name in ratings if name in picks) in red
    assert [row for section in sections[2:] for row in section[1:]] == [f"  {n} (streak {streaks[n]})" for n in out]

    favorites = plain_model.favorites_of(night, ratings)
    pleased = sum(role in favorites[name] for name, (_, role) in picks.items())
    gap = abs(sum(ratings[name][role] * (1 if side == "red" else -1) for name, (side, role) in picks.items()))
    is_rematch = plain_model.is_rematch(night, frozenset(red), frozenset(blue))
    repeats = plain_model.repeats_in(night, set(red)) + plain_model.repeats_in(night, set(blue))
    assert (gap, is_rematch, -sum(streaks[name] for name in out), -pleased, repeats) == best
    assert summary[0] == f"Rating gap: {gap}" and summary[-1] == f"In a favorite role: {pleased} of {len(picks)}"
    has_last_night = any(name in ratings for team in night["last_night"].values() for name in team)
    assert summary[2:-1] == [f"Pairs of teammates repeated from last night: {repeats}"] * has_last_night
    return {"night": "tonight", "red": red, "blue": blue, "out": out}


def write_files(rng, night, season):
    """Returns the scores that it made up."""
    skill = {(name, role): rng.uniform(0, 100) for name in NAMES for role in night["roles"]}
    scores = [(*key, round(skill[key] + rng.uniform(-10, 10), 1)) for key in rng.choices(list(skill), k=1000)]
    Path("tonight.json").write_text(json.dumps(night))
    Path("scores.csv").write_text("name,role,score\n" + "".join("%s,%s,%s\n" % row for row in scores))
    Path("season.json").write_text(json.dumps(season))
    return scores


def check(rng, night, season):
    """Returns the night's best gap, or None if it has no lineup."""
    scores = write_files(rng, night, season)
    ratings = old_script.derive_ratings([friend["name"] for friend in night["friends"]], night["roles"], scores)
    streaks = {name: plain_model.streak_of(season, name) for name in ratings}
    night = {**night, "last_night": {side: season[-1][side] for side in ("red", "blue")}}
    best = plain_model.best_rank(night, ratings, streaks)
    result, saved = save_tonight()
    try:
        if best is None:
            assert (result.returncode, result.stdout, saved) == (1, "", season)
            return None
        assert result.returncode == 0
        assert saved == season + [check_report(night, ratings, streaks, best, result.stdout)]
        redone, saved_again = save_tonight()
        assert (redone.stdout, saved_again) == (result.stdout, saved) and "replaced" in redone.stderr
        return best[0]
    except Exception:
        print(json.dumps(night), streaks, f"The model's best is {best}.", result.stdout, result.stderr, sep="\n")
        raise


# Sides of five or six make the most pairs of teams, and eight different roles the most totals.
rng = random.Random(1)
for side_size in [5, 6, 7, 8]:
    night = make_night(rng, NAMES, [1] * side_size, 0)
    assert check(rng, night, make_season(rng, 1000, side_size)) is not None

gaps = []
for _ in range(60):
    names = rng.sample(NAMES, rng.randint(8, 14))
    side_size = len(names) // 2 - rng.choice([0, 1, 1, 2])
    role_count = rng.randint(1, 8)
    seats = Counter(rng.randrange(role_count) for _ in range(side_size)).values()
    night = make_night(rng, names, seats, rng.choice([0.6, 1.0]))
    gaps.append(check(rng, night, make_season(rng, rng.randint(1, 20), side_size)))

kinds = Counter("no lineup" if gap is None else "uneven" if gap else "even" for gap in gaps)
print(kinds)
assert all(kinds[kind] >= 5 for kind in ("no lineup", "uneven", "even"))

# It's slowest if nobody has ever sat out, since no two teams then lose on turns. That's too slow for the model.
write_files(rng, make_night(rng, NAMES, [1] * 5, 0), make_season(rng, 1000, 8))
result, saved = save_tonight()
assert result.returncode == 0 and result.stdout.count("(streak 1000)") == 6 and len(saved) == 1001
