#!/usr/bin/env python3
"""Runs the built program on up to sixteen friends and a season of up to a thousand nights. It checks the
time, the lineup against a plain model, and the file that's saved."""

import random
import sys
from collections import Counter

sys.dont_write_bytecode = True

from checks import check_season_night, save_tonight, write_files
from made_up import NAMES, make_scores, make_season, make_season_night

# Sides of five or six make the most pairs of teams, and eight different roles the most totals.
rng = random.Random(1)
for side_size in [5, 6, 7, 8]:
    night = make_season_night(rng, NAMES, [1] * side_size, 0)
    season = make_season(rng, 1000, side_size)
    assert check_season_night(night, make_scores(rng, night, 1000), season) is not None

gaps = []
for _ in range(60):
    names = rng.sample(NAMES, rng.randint(8, 14))
    side_size = len(names) // 2 - rng.choice([0, 1, 1, 2])
    role_count = rng.randint(1, 8)
    seats = Counter(rng.randrange(role_count) for _ in range(side_size)).values()
    night = make_season_night(rng, names, seats, rng.choice([0.6, 1.0]))
    season = make_season(rng, rng.randint(1, 20), side_size)
    gaps.append(check_season_night(night, make_scores(rng, night, 1000), season))

kinds = Counter("no lineup" if gap is None else "uneven" if gap else "even" for gap in gaps)
print(kinds)
assert all(kinds[kind] >= 5 for kind in ("no lineup", "uneven", "even"))

# It's slowest if nobody has ever sat out, since no two teams then lose on turns. That's too slow for the model.
night, season = make_season_night(rng, NAMES, [1] * 5, 0), make_season(rng, 1000, 8)
write_files(night, make_scores(rng, night, 1000), season)
result, saved = save_tonight()
assert result.returncode == 0 and result.stdout.count("(streak 1000)") == 6 and len(saved) == 1001

# Two friends who stay together and will only take the same seat have no place in any lineup.
night = {**make_season_night(rng, NAMES, [1] * 6, 0), "together": [NAMES[:2]]}
for friend in night["friends"][:2]:
    friend.update(refuses=list(night["roles"])[1:], likes=[])
season = make_season(rng, 1000, 8)
write_files(night, make_scores(rng, night, 1000), season)
result, saved = save_tonight(800)
assert result.returncode == 0 and '"friend0" and "friend1" can' in result.stderr and len(saved) == 1001
