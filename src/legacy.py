"""The Python side of legacy.stet. The old script goes by names, and the command by positions."""

import operator

import old_script
from stet import Place, Side


def rate(night, scores):
    names, roles = [friend.name for friend in night.friends], [role.name for role in night.roles]
    ratings = old_script.derive_ratings(names, roles, [(row.name, row.role, row.score) for row in scores])

    # Returning a rating such as 50.5 would be a panic. This raises an exception, which is reported.
    return [[operator.index(ratings[name][role]) for role in roles] for name in names]


def draft(night, ratings):
    roles = [role.name for role in night.roles]
    picks = old_script.draft(
        {friend.name: dict(zip(roles, row)) for friend, row in zip(night.friends, ratings)},
        {role.name: role.seats for role in night.roles},
        {friend.name: [roles[refused] for refused in friend.refused] for friend in night.friends},
    )

    places = {name: Place.plays(Side(side), roles.index(role)) for name, (side, role) in picks.items()}
    return [places.get(friend.name, Place.sits_out) for friend in night.friends]
