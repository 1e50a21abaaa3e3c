"""The rules and the best lineup, straight from tonight's file, the scores and the season. It shares nothing with
the searches: it lists whole teams, and tries every two of them."""

from collections import Counter, defaultdict
from itertools import combinations


def refusals_of(night):
    return {friend["name"]: friend["refuses"] for friend in night["friends"]}


def parts_nobody(night, team):
    return all(set(party) <= team or team.isdisjoint(party) for party in night["together"])


def is_legal(night, picks):
    """`picks` is {name: (side, role)} for those who play."""
    refusals = refusals_of(night)
    sides = [{name: role for name, (side, role) in picks.items() if side == color} for color in ("red", "blue")]
    return all(
        Counter(side.values()) == night["roles"]
        and not any(role in refusals[name] for name, role in side.items())
        and parts_nobody(night, set(side))
        for side in sides
    )


def gap_of(ratings, picks):
    return abs(sum(ratings[name][role] * (1 if side == "red" else -1) for name, (side, role) in picks.items()))


def repeats_in(night, team):
    return sum(set(pair) <= team for old_team in night["last_night"].values() for pair in combinations(old_team, 2))


def totals_by_team(night, ratings):
    """Returns each legal team, with a number whose bit n is set if some choice of roles rates it n."""
    refusals = refusals_of(night)
    teams = {frozenset(): 1}
    for role in Counter(night["roles"]).elements():
        larger = defaultdict(int)
        for team, totals in teams.items():
            for name in refusals.keys() - team:
                if role not in refusals[name]:
                    larger[team | {name}] |= totals << ratings[name][role]
        teams = larger
    return {team: totals for team, totals in teams.items() if parts_nobody(night, team)}


def never_playing(night):
    """Returns the friends who are in no legal lineup, in tonight's order."""
    names = refusals_of(night).keys()
    teams = totals_by_team(night, {name: dict.fromkeys(night["roles"], 0) for name in names})
    players = set()
    for red in teams:
        if any(frozenset(blue) in teams for blue in combinations(names - red, len(red))):
            players |= red
    return [name for name in names if name not in players]


def party_of(night, name):
    party = {name}
    for _ in night["together"]:
        party = party.union(*(names for names in night["together"] if party & set(names)))
    return party


def is_in_large_party(night, name):
    return len(party_of(night, name)) > sum(night["roles"].values())


def best_cost(night, ratings):
    """Returns the least (gap, repeats) of any legal lineup, or None if there isn't one."""
    names = {friend["name"] for friend in night["friends"]}
    totals = totals_by_team(night, ratings)
    repeats = {team: repeats_in(night, team) for team in totals}
    best = None
    for red in totals:
        for blue in map(frozenset, combinations(names - red, len(red))):
            if blue not in totals:
                continue
            # Each two teams come up both ways round, so red can be taken as the stronger.
            for gap in range(1 + (best[0] if best else totals[red].bit_length())):
                if totals[red] >> gap & totals[blue]:
                    cost = (gap, repeats[red] + repeats[blue])
                    best = min(best or cost, cost)
                    break
    return best


def streak_of(season, name):
    streak = 0
    for night in season:
        streak = 0 if name in night["out"] else streak + (name in night["red"] + night["blue"])
    return streak


def favorites_of(night, ratings, scores):
    played = {(name, role) for name, role, _ in scores}
    favorites = {}
    for friend in night["friends"]:
        name = friend["name"]
        willing = [role for role in night["roles"] if role not in friend["refuses"]]
        known = {role: ratings[name][role] for role in willing if (name, role) in played}
        favorites[name] = friend["likes"] or [role for role in known if known[role] == max(known.values())] or willing
    return favorites


def is_rematch(night, red, blue):
    names = refusals_of(night).keys()
    return {red, blue} == {frozenset(names & team) for team in night["last_night"].values()}


def totals_by_favorites(night, ratings, favorites):
    """Like totals_by_team, but each team has such a number for each count of players in a favorite role."""
    refusals = refusals_of(night)
    teams = {frozenset(): {0: 1}}
    for role in Counter(night["roles"]).elements():
        larger = defaultdict(lambda: defaultdict(int))
        for team, by_count in teams.items():
            for name in refusals.keys() - team:
                if role not in refusals[name]:
                    joined = larger[team | {name}]
                    for count, totals in by_count.items():
                        joined[count + (role in favorites[name])] |= totals << ratings[name][role]
        teams = larger
    return teams


def best_rank(night, ratings, favorites, streaks, close_enough, widest):
    """Returns the least (gap unless it's close enough, is rematch, -streaks, -favorites, repeats, gap) of any
    lineup whose gap is at most `widest`, or None if there isn't one."""
    names, totals = set(streaks), totals_by_team(night, ratings)
    by_count = totals_by_favorites(night, ratings, favorites)
    team_streaks = {team: sum(streaks[name] for name in team) for team in totals}
    everyone = sum(streaks.values())
    best = None
    for red in totals:
        for blue in map(frozenset, combinations(names - red, len(red))):
            if blue not in totals:
                continue
            benched = everyone - team_streaks[red] - team_streaks[blue]
            for gap in range(1 + widest):
                unevenness = 0 if gap <= close_enough else gap
                if best and (unevenness, False, -benched) > best[:3]:
                    break
                if not totals[red] >> gap & totals[blue]:
                    continue
                pleased = max(a + b for a, x in by_count[red].items() for b, y in by_count[blue].items() if x >> gap & y)
                repeats = repeats_in(night, red) + repeats_in(night, blue)
                rank = (unevenness, is_rematch(night, red, blue), -benched, -pleased, repeats, gap)
                best = min(best or rank, rank)
    return best
