"""Makes up nights, scores and seasons, for the scripts that run the built program."""

NAMES = [f"friend{n}" for n in range(16)]


def make_scores(rng, night, count, luck=10):
    """Each score is within `luck` of that friend's skill in that role."""
    skill = {(name, role): rng.uniform(0, 100) for name in NAMES for role in night["roles"]}
    return [(*key, round(skill[key] + rng.uniform(-luck, luck), 1)) for key in rng.choices(list(skill), k=count)]


def make_season_night(rng, names, seats, fussiness):
    """It has likes, and leaves last night to the season."""
    roles = {f"role{n}": count for n, count in enumerate(seats)}
    friends = []
    for name in names:
        refuses = [role for role in roles if rng.random() < fussiness * (len(roles) - 1) / 8]
        likes = [role for role in roles if role not in refuses and rng.random() < 0.2]
        friends.append({"name": name, "refuses": refuses, "likes": likes})
    together = [rng.sample(names, rng.randint(2, 4)) for _ in range(rng.randint(1, 3) if fussiness else 0)]
    return {"roles": roles, "friends": friends, "together": together}


def make_season(rng, length, side_size):
    season = []
    for n in range(length):
        came = rng.sample(NAMES, min(16, 2 * side_size + rng.randint(0, 2)))
        red, blue, out = came[:side_size], came[side_size : 2 * side_size], came[2 * side_size :]
        season.append({"night": f"night {n}", "red": red, "blue": blue, "out": out})
    return season
