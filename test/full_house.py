#!/usr/bin/env python3
"""Runs the built program on up to sixteen friends, and checks what it prints against a plain model."""

import random
import sys
from collections import Counter

sys.dont_write_bytecode = True

import plain_model
from checks import check_plain_night
from made_up import NAMES, make_scores


def make_full_night(rng, seats, has_wishes, last_side_size):
    roles = {f"role{n}": count for n, count in enumerate(seats)}
    played = rng.sample(NAMES, 2 * last_side_size)
    paired = rng.sample(NAMES, 5)
    return {
        "roles": roles,
        "friends": [{"name": name, "refuses": rng.sample(list(roles), int(has_wishes))} for name in NAMES],
        "together": [paired[:2], paired[1:3], paired[3:]] if has_wishes else [],
        "last_night": {"red": played[:last_side_size], "blue": played[last_side_size:]},
    }


def make_fussy_night(rng, spare_seats=(0, 0, 0, 1, 2)):
    """Long lists of wishes leave few lineups, so the best gap is often above 0, or there's none."""
    names = rng.sample(NAMES, rng.randint(8, 16))
    side_size = len(names) // 2 - rng.choice(spare_seats)
    role_count = rng.randint(1, 8)
    roles = Counter(f"role{rng.randrange(role_count)}" for _ in range(side_size))
    chance = min(rng.choice([0.4, 0.6]), (len(roles) - 1) / 8)
    played = rng.sample(NAMES, 2 * side_size)
    return {
        "roles": dict(roles),
        "friends": [{"name": name, "refuses": [role for role in roles if rng.random() < chance]} for name in names],
        "together": [rng.sample(names, rng.randint(2, 4)) for _ in range(rng.randint(1, 4))],
        "last_night": {"red": played[:side_size], "blue": played[side_size:]},
    }


def check(rng, night, score_count=500):
    return check_plain_night(night, make_scores(rng, night, score_count, luck=20))


# Eight different roles with no wishes give the most lineups, and a bench with newcomers the most shapes.
rng = random.Random(1)
for seats, has_wishes, last_side_size, score_count in [
    ([1] * 8, False, 8, 100_000),
    ([1] * 7, False, 4, 500),
    ([1] * 8, True, 5, 500),
    ([1, 2, 2], True, 5, 500),
    ([8], False, 8, 500),
]:
    night = make_full_night(rng, seats, has_wishes, last_side_size)
    assert check(rng, night, score_count) is not None

fussy_nights = [make_fussy_night(rng) for _ in range(120)]
gaps = [check(rng, night) for night in fussy_nights]
kinds = Counter("no lineup" if gap is None else "uneven" if gap else "even" for gap in gaps)
print(kinds)
assert all(kinds[kind] >= 20 for kind in ("no lineup", "uneven", "even"))

# With a long bench and many wishes, some friends often have no place in any lineup.
crowded_nights = [make_fussy_night(rng, spare_seats=[1, 2, 3]) for _ in range(60)]
playable = [night for night in crowded_nights if check(rng, night) is not None]
kinds = Counter(bool(plain_model.never_playing(night)) for night in playable)
print(kinds)
assert kinds[True] >= 10 and kinds[False] >= 10
