"""Runs the built program on a night, and checks what it prints and saves against the plain model."""

import json
import os
import re
import subprocess
import sys
from contextlib import contextmanager
from pathlib import Path

sys.path.insert(0, str(Path(__file__).resolve().parent.parent / "legacy"))

import old_script
import plain_model

SIDES = ("red", "blue")


def write_files(night, scores, season=None):
    Path("tonight.json").write_text(json.dumps(night))
    Path("scores.csv").write_text("name,role,score\n" + "".join("%s,%s,%s\n" % row for row in scores))
    if season is not None:
        Path("season.json").write_text(json.dumps(season))


def run(*options):
    command = [os.environ["PROGRAM"], "tonight.json", "scores.csv", *options]
    return subprocess.run(command, capture_output=True, text=True, timeout=120)


def save_tonight(close_enough=None):
    """Holds the run to ten seconds, and returns it with the season that it leaves."""
    options = [] if close_enough is None else ["--close-enough", str(close_enough)]
    start = os.times()
    result = run("--season", "season.json", "--save", "tonight", *options)
    end = os.times()  # Processor time, so that other tests on the machine don't count.
    assert end.children_user + end.children_system - start.children_user - start.children_system < 10
    return result, json.loads(Path("season.json").read_text())


class Report:
    """A report as a friend would read it."""

    def __init__(self, output):
        red, blue, *bench, self.summary = [section.splitlines() for section in output.split("\n\n")]
        self.headings = [red[0], blue[0]]
        self.rows = [(side, *row.split()) for side, section in zip(SIDES, [red, blue]) for row in section[1:]]
        self.bench = [row for section in bench for row in section[1:]]
        self.picks = {name: (side, role) for side, role, name, _ in self.rows}
        self.teams = [frozenset(name for name, pick in self.picks.items() if pick[0] == side) for side in SIDES]


def ratings_of(night, scores):
    return old_script.derive_ratings([friend["name"] for friend in night["friends"]], night["roles"], scores)


def old_draft(night, ratings):
    """Returns its gap, and whether it's legal."""
    picks = old_script.draft(ratings, night["roles"], plain_model.refusals_of(night))
    return plain_model.gap_of(ratings, picks), plain_model.is_legal(night, picks)


@contextmanager
def shown_on_failure(result, **facts):
    try:
        yield
    except Exception:
        print(json.dumps(facts), result.stdout, result.stderr, sep="\n")
        raise


def check_no_lineup(result):
    assert (result.returncode, result.stdout) == (1, "") and "no lineup" in result.stderr


def check_lineup(night, ratings, report):
    """Makes the checks that hold with or without a season. Returns the gap, the repeats and any further lines."""
    assert plain_model.is_legal(night, report.picks) and len(report.rows) == len(report.picks)
    assert all(int(rating) == ratings[name][role] for _, role, name, rating in report.rows)
    totals = [sum(int(row[-1]) for row in report.rows if row[0] == side) for side in SIDES]
    assert report.headings == [f"Red, rated {totals[0]}", f"Blue, rated {totals[1]}"]

    gap_line, old_gap_line, *rest = report.summary
    gap = plain_model.gap_of(ratings, report.picks)
    old_gap, is_old_legal = old_draft(night, ratings)
    assert gap_line == f"Rating gap: {gap}"
    assert re.fullmatch(f"Old draft's gap: {old_gap}" + ("" if is_old_legal else r" \(not legal: .+\)"), old_gap_line)
    assert gap <= old_gap or not is_old_legal

    repeats = sum(plain_model.repeats_in(night, team) for team in report.teams)
    if any(name in ratings for team in night["last_night"].values() for name in team):
        assert rest.pop(0) == f"Pairs of teammates repeated from last night: {repeats}"
    return gap, repeats, rest


def check_benched(night, stderr):
    """Just those who can never play are named, once each."""

    def named(words):
        return [re.findall(r"friend\d+", line) for line in stderr.splitlines() if words in line]

    benched = plain_model.never_playing(night)
    placeless = [name for name in benched if not plain_model.is_in_large_party(night, name)]
    assert named("leave them no place") == ([placeless] if placeless else [])
    assert sorted(sum(named("a side has only"), placeless)) == sorted(benched)


def check_plain_night(night, scores):
    """For a night with no season, likes or --close-enough. Returns its best gap, or None if it has no lineup."""
    write_files(night, scores)
    ratings = ratings_of(night, scores)
    best = plain_model.best_cost(night, ratings)
    result = run()
    with shown_on_failure(result, night=night, best=best):
        if best is None:
            check_no_lineup(result)
            return None

        assert result.returncode == 0
        report = Report(result.stdout)
        gap, repeats, rest = check_lineup(night, ratings, report)
        assert (gap, repeats) == best and rest == []
        assert report.bench == [f"  {name}" for name in ratings if name not in report.picks]
        check_benched(night, result.stderr)
        return gap


def check_season_night(night, scores, season, close_enough=None):
    """Saves the night, and then redoes it. Returns its gap, or None if it has no lineup."""
    write_files(night, scores, season)
    night = {**night, "last_night": {side: season[-1][side] for side in SIDES}}
    ratings = ratings_of(night, scores)
    favorites = plain_model.favorites_of(night, ratings, scores)
    streaks = {name: plain_model.streak_of(season, name) for name in ratings}
    old_gap, is_old_legal = old_draft(night, ratings)
    widest = old_gap if is_old_legal else 800
    best = plain_model.best_rank(night, ratings, favorites, streaks, close_enough or 0, widest)
    result, saved = save_tonight(close_enough)
    with shown_on_failure(result, night=night, streaks=streaks, close_enough=close_enough, best=best):
        # We hear of it just when a lineup was picked with less leeway than we asked for.
        told = [re.findall(r"\d+", line) for line in result.stderr.splitlines() if "--close-enough" in line]
        assert told == ([[str(widest)]] if best and widest < (close_enough or 0) else [])
        if best is None:
            check_no_lineup(result)
            assert saved == season
            return None

        assert result.returncode == 0
        report = Report(result.stdout)
        gap, repeats, rest = check_lineup(night, ratings, report)
        red, blue = [[name for name in ratings if name in team] for team in report.teams]
        out = [name for name in ratings if name not in report.picks]
        pleased = sum(role in favorites[name] for name, (_, role) in report.picks.items())
        is_rematch = plain_model.is_rematch(night, *report.teams)
        assert (is_rematch, -sum(streaks[name] for name in out), -pleased, repeats, gap) == best[1:]
        assert next(name for name in ratings if name in report.picks) in red
        assert report.bench == [f"  {name} (streak {streaks[name]})" for name in out]
        assert rest == [f"In a favorite role: {pleased} of {len(report.picks)}"]
        check_benched(night, result.stderr)

        assert saved == season + [{"night": "tonight", "red": red, "blue": blue, "out": out}]
        redone, saved_again = save_tonight(close_enough)
        assert (redone.stdout, saved_again) == (result.stdout, saved) and "replaced" in redone.stderr
        return gap
