#!/usr/bin/env python3
"""Makes long_season.py's checks with --close-enough."""

import random
import sys
from collections import Counter

sys.dont_write_bytecode = True

from checks import check_season_night, save_tonight, write_files
from made_up import NAMES, make_scores, make_season, make_season_night

# It's slowest if nobody has ever sat out, since no two teams then lose on turns. That's too slow for the model.
rng = random.Random(1)
for side_size, close_enough in [(5, 10), (5, 800), (6, 800), (8, 800)]:
    night, season = make_season_night(rng, NAMES, [1] * side_size, 0), make_season(rng, 1000, 8)
    write_files(night, make_scores(rng, night, 1000), season)
    result, saved = save_tonight(close_enough)
    assert result.returncode == 0 and len(saved) == 1001

night, season = make_season_night(rng, NAMES, [1] * 7, 0), make_season(rng, 1000, 7)
assert check_season_night(night, make_scores(rng, night, 1000), season, 10) is not None

# With few wishes, the old draft is often legal and narrower than N. With few friends, no gap may be close enough.
kinds = Counter()
for _ in range(80):
    names = rng.sample(NAMES, rng.randint(4, 12))
    side_size = len(names) // 2 - rng.choice([0, 1, 1])
    seats = Counter(rng.randrange(4) for _ in range(side_size)).values()
    night = make_season_night(rng, names, seats, rng.choice([0, 0, 1.0]))
    close_enough = rng.choice([0, 3, 10, 40, 800])
    season = make_season(rng, rng.randint(1, 20), side_size)
    gap = check_season_night(night, make_scores(rng, night, 1000), season, close_enough)
    kinds["no lineup" if gap is None else "too wide" if gap > close_enough else "close" if gap else "level"] += 1

print(kinds)
assert all(kinds[kind] >= 5 for kind in ("no lineup", "too wide", "close", "level"))

# With few scores, most friends have a role that they've never played, and some have played none.
for _ in range(30):
    names = rng.sample(NAMES, rng.randint(6, 10))
    night = make_season_night(rng, names, [1] * 3, rng.choice([0, 1.0]))
    season, close_enough = make_season(rng, rng.randint(1, 5), 3), rng.choice([10, 800])
    check_season_night(night, make_scores(rng, night, 30), season, close_enough)
