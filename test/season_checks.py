"""Makes up nights and seasons, runs the built program on them, and checks the time, the lineup against a plain
model, and the file that's saved."""

import json
import os
import re
import subprocess
import sys
from pathlib import Path

sys.path.insert(0, str(Path(__file__).resolve().parent.parent / "legacy"))

import old_script
import plain_model

NAMES = [f"friend{n}" for n in range(16)]


def make_night(rng, names, seats, fussiness):
    roles = {f"role{n}": count for n, count in enumerate(seats)}
    friends = []
    for name in names:
        refuses = [role for role in roles if rng.random() < fussiness * (len(roles) - 1) / 8]
        likes = [role for role in roles if role not in refuses and rng.random() < 0.2]
        friends.append({"name": name, "refuses": refuses, "likes": likes})
    together = [rng.sample(names, rng.randint(2, 4)) for _ in range(rng.randint(1, 3) if fussiness else 0)]
    return {"roles": roles, "friends": friends, "together": together}


def make_season(rng, length, side_size):
    season = []
    for n in range(length):
        came = rng.sample(NAMES, min(16, 2 * side_size + rng.randint(0, 2)))
        red, blue, out = came[:side_size], came[side_size : 2 * side_size], came[2 * side_size :]
        season.append({"night": f"night {n}", "red": red, "blue": blue, "out": out})
    return season


def save_tonight(close_enough=None):
    command = [os.environ["PROGRAM"], "tonight.json", "scores.csv", "--season", "season.json", "--save", "tonight"]
    if close_enough is not None:
        command += ["--close-enough", str(close_enough)]
    start = os.times()
    result = subprocess.run(command, capture_output=True, text=True, timeout=120)
    end = os.times()  # Processor time, so that other tests on the machine don't count.
    assert end.children_user + end.children_system - start.children_user - start.children_system < 10
    return result, json.loads(Path("season.json").read_text())


def check_report(night, ratings, streaks, best, output):
    """Returns the night that should have been saved."""
    *sections, summary = [section.splitlines() for section in output.split("\n\n")]
    rows = [[row.split() for row in section[1:]] for section in sections[:2]]
    picks = {name: (side, role) for side, side_rows in zip(["red", "blue"], rows) for role, name, _ in side_rows}
    red, blue = [[name for name in ratings if name in picks and picks[name][0] == side] for side in ("red", "blue")]
    out = [name for name in ratings if name not in picks]
    assert plain_model.is_legal(night, picks) and next(name for name in ratings if name in picks) in red
    assert [row for section in sections[2:] for row in section[1:]] == [f"  {n} (streak {streaks[n]})" for n in out]

    favorites = plain_model.favorites_of(night, ratings)
    pleased = sum(role in favorites[name] for name, (_, role) in picks.items())
    gap = abs(sum(ratings[name][role] * (1 if side == "red" else -1) for name, (side, role) in picks.items()))
    is_rematch = plain_model.is_rematch(night, frozenset(red), frozenset(blue))
    repeats = plain_model.repeats_in(night, set(red)) + plain_model.repeats_in(night, set(blue))
    assert (gap, is_rematch, -sum(streaks[name] for name in out), -pleased, repeats) == (best[-1], *best[1:-1])
    assert summary[0] == f"Rating gap: {gap}" and summary[-1] == f"In a favorite role: {pleased} of {len(picks)}"
    has_last_night = any(name in ratings for team in night["last_night"].values() for name in team)
    assert summary[2:-1] == [f"Pairs of teammates repeated from last night: {repeats}"] * has_last_night
    return {"night": "tonight", "red": red, "blue": blue, "out": out}


def write_files(rng, night, season, score_count=1000):
    """Returns the scores that it made up."""
    skill = {(name, role): rng.uniform(0, 100) for name in NAMES for role in night["roles"]}
    scores = [(*key, round(skill[key] + rng.uniform(-10, 10), 1)) for key in rng.choices(list(skill), k=score_count)]
    Path("tonight.json").write_text(json.dumps(night))
    Path("scores.csv").write_text("name,role,score\n" + "".join("%s,%s,%s\n" % row for row in scores))
    Path("season.json").write_text(json.dumps(season))
    return scores


def widest_allowed(night, ratings):
    """No lineup may be less even than a legal old draft."""
    picks = old_script.draft(ratings, night["roles"], plain_model.refusals_of(night))
    lead = sum(ratings[name][role] * (1 if side == "red" else -1) for name, (side, role) in picks.items())
    return abs(lead) if plain_model.is_legal(night, picks) else 800


def check(rng, night, season, close_enough=None, score_count=1000):
    """Returns the night's best gap, or None if it has no lineup."""
    scores = write_files(rng, night, season, score_count)
    ratings = old_script.derive_ratings([friend["name"] for friend in night["friends"]], night["roles"], scores)
    streaks = {name: plain_model.streak_of(season, name) for name in ratings}
    last_night = {side: season[-1][side] for side in ("red", "blue")}
    night = {**night, "last_night": last_night, "played": [(name, role) for name, role, _ in scores]}
    widest = widest_allowed(night, ratings)
    best = plain_model.best_rank(night, ratings, streaks, close_enough or 0, widest)
    result, saved = save_tonight(close_enough)
    try:
        # We hear of it just when a lineup was picked with less leeway than we asked for.
        told = [re.findall(r"\d+", line) for line in result.stderr.splitlines() if "--close-enough" in line]
        assert told == ([[str(widest)]] if best and widest < (close_enough or 0) else [])
        if best is None:
            assert (result.returncode, result.stdout, saved) == (1, "", season)
            return None
        assert result.returncode == 0
        assert saved == season + [check_report(night, ratings, streaks, best, result.stdout)]
        plain_model.check_benched(night, result.stderr)
        redone, saved_again = save_tonight(close_enough)
        assert (redone.stdout, saved_again) == (result.stdout, saved) and "replaced" in redone.stderr
        return best[-1]
    except Exception:
        print(json.dumps(night), streaks, close_enough, f"The model's best is {best}.", result.stdout, result.stderr, sep="\n")
        raise
