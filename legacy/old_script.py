"""The friends' old script: rates everyone from past scores, and then the sides take turns to pick.

    python3 legacy/old_script.py TONIGHT.json SCORES.csv

It knows nothing of who wants to stay together or who played last night, and it never takes a pick
back, so it can end with a role that nobody left will play.
"""

import csv
import json
import sys
from bisect import bisect_left, bisect_right
from collections import defaultdict
from fractions import Fraction

SIDES = ("red", "blue")
AVERAGE = 50


def percentile(score, sorted_scores):
    """Returns the percentage of the scores that this one beats, where a tie counts as half."""
    below, up_to = bisect_left(sorted_scores, score), bisect_right(sorted_scores, score)
    return Fraction(100 * (below + up_to), 2 * len(sorted_scores))


def derive_ratings(names, roles, scores):
    """Returns {name: {role: rating from 0 to 100}}, given a (name, role, score) for each past game.

    Roles score on different scales, so a game counts as its percentile within its role. A rating is
    the mean of those and of one imaginary average game, so that one lucky night doesn't make a star.
    """
    by_role, by_friend = defaultdict(list), defaultdict(list)
    for name, role, score in scores:
        by_role[role].append(score)
        by_friend[name, role].append(score)
    for role_scores in by_role.values():
        role_scores.sort()

    def rating(name, role):
        games = [percentile(score, by_role[role]) for score in by_friend[name, role]]
        return round(Fraction(AVERAGE + sum(games), 1 + len(games)))

    return {name: {role: rating(name, role) for role in roles} for name in names}


def draft(ratings, seats, refusals):
    """Returns {name: (side, role)} for those who are picked, given {role: seats on each side}.

    Each pick is the highest rating left in any role that the side still needs. A tie goes to the
    friend who is listed first, and then to the role that is. A side with no pick passes.
    """
    open_seats = {side: dict(seats) for side in SIDES}
    picks = {}
    for side in SIDES * sum(seats.values()):
        choices = [
            (name, role)
            for name in ratings
            for role in seats
            if name not in picks and open_seats[side][role] > 0 and role not in refusals[name]
        ]
        if choices:
            name, role = max(choices, key=lambda choice: ratings[choice[0]][choice[1]])
            picks[name] = (side, role)
            open_seats[side][role] -= 1
    return picks


def main(tonight_path, scores_path):
    with open(tonight_path, encoding="utf-8-sig") as file:
        tonight = json.load(file)
    with open(scores_path, encoding="utf-8-sig", newline="") as file:
        rows = list(csv.DictReader(file))

    scores = [(row["name"].strip(), row["role"].strip(), float(row["score"])) for row in rows]
    refusals = {friend["name"]: friend.get("refuses", []) for friend in tonight["friends"]}
    ratings = derive_ratings(list(refusals), tonight["roles"], scores)
    for name, (side, role) in draft(ratings, tonight["roles"], refusals).items():
        print(side, role, name, ratings[name][role])


if __name__ == "__main__":
    if len(sys.argv) != 3:
        sys.exit("usage: old_script.py TONIGHT.json SCORES.csv")
    main(*sys.argv[1:])
