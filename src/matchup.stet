// Finds the fairest lineup, by trying every two teams against each other. The search in search.stet
// would need a shape for each sum of streaks and each count of favorites, which takes minutes. Here
// the two teams settle who sits out and who are teammates, and only their totals are left to
// choose.
part proofs/matchup

import ./balance {
  Ratings, count_repeats, gap, is_rematch, old_teammates, rates_everyone, repeats, total,
}
import ./casting {
  Cast, Casting, Goal, Teams, favorites_of, is_side, is_team_of, lists_cast, total_of,
}
import ./fairness { Rank, add_benched_streaks, benched_streaks, favorites, is_as_fair }
import ./lineup {
  Place, every_role_is_covered, is_legal, nobody_is_miscast, parties_stay_together, starts_with_red,
}
import ./night { Night, RoleId, Side, max_friends, opposite }
import ./shape { legal_lineup_fills_room }
import ./team { Team }
import ./totals { Total, closest_meeting, most_when_level }

// Returns none if no lineup keeps the rules.
pub fn fairest_lineup(night: Night, ratings: Ratings) -> List<Place>? {
  proved require rates_everyone(night, ratings)
  claim never panics
  claim if result is some(places) { is_legal(night, places) and starts_with_red(places) }
  claim every rival: List<Place> {
    if is_legal(night, rival) {
      result is some(places) and is_as_fair(night, ratings, places, rival)
    }
  }

  prove every rival: List<Place> {
    if is_legal(night, rival) { night.spare_friends() >= 0 }
  } by {
    legal_lineup_fills_room(night, rival)
  }

  if night.spare_friends() < 0 { return none }
  casting = Casting.list(night, ratings)
  found = best_matchup(night, casting.teams)
  prove every rival: List<Place> {
    if is_legal(night, rival) {
      beats(found, night, rival, gap(ratings, rival), favorites(night, ratings, rival))
    }
  } by {
    matchup_beats_lineup(found, casting.teams, night, ratings, rival)
  }

  best = try found
  (red, blue) = (casting.cast(best.red), casting.cast(best.blue))
  places = lineup_of(red, blue)
  proof matchup_makes_lineup(best, casting.teams, night, ratings, places, red, blue)
  places
}

data Matchup { red: Goal, blue: Goal, rank: Rank }

fn best_matchup(night: Night, teams: Teams) -> Matchup? {
  claim never panics
  claim if result is some(best) { best.is_from(night, teams) }
  claim beats_all(result, night, teams)

  whole = teams.keys().filter(team => parts_nobody(night, team))
  var best: Matchup? = none
  for done, red in whole {
    invariant every first in whole[..done] {
      every second in whole {
        if may_meet(night, first, second) { beats_teams(best, night, teams, first, second) }
      }
    }

    best = best_against(night, teams, red, whole, best)
  }

  best
}

// Returns the best that this red team can do against these, unless that's no better than `so_far`.
fn best_against(
  night: Night,
  teams: Teams,
  red: Team,
  whole: [Team],
  so_far: Matchup?,
) -> Matchup? {
  proved require teams.has(red) and is_whole(night, red)
  proved require every team in whole { teams.has(team) and is_whole(night, team) }
  claim never panics
  claim result == so_far or result is some(best) and best.is_from(night, teams)
  claim if so_far is some(kept) { result is some(best) and best.rank <= kept.rank }
  claim every blue in whole {
    if may_meet(night, red, blue) { beats_teams(result, night, teams, red, blue) }
  }

  var best = so_far
  for at, blue in whole {
    invariant every each in whole[..at] {
      if may_meet(night, red, each) { beats_teams(best, night, teams, red, each) }
    }

    // Swapping colors changes no rank, so only red is tried with the first-listed player.
    if not (red.is_apart_from(blue) and red.comes_before(blue)) { continue }
    if best is some(kept) and rules_out(kept.rank, night, teams, red, blue) { continue }
    best = better(best, closest_matchup(night, teams, red, blue))
  }

  best
}

fn parts_nobody(night: Night, team: Team) -> Bool {
  claim result == is_whole(night, team)

  for a, first in night.friends {
    for b, second in night.friends {
      if first.party == second.party and team.has(a) != team.has(b) { return false }
    }
  }

  true
}

// Once the sides are level, most teams lose on turns alone. The rest need equal totals to do
// better, and those are quicker to look for than the closest.
fn rules_out(rank: Rank, night: Night, teams: Teams, red: Team, blue: Team) -> Bool {
  proved require teams.has(red) and teams.has(blue)

  if rank.gap != 0 { return false }
  streaks = add_benched_streaks(night, sides_of(night, red, blue))
  if not rank.is_rematch and rank.minus_streaks < -streaks { return true }
  most = most_when_level(teams[red], teams[blue]) else return true
  rank <= rank_of(night, red, blue, 0, most)
}

fn closest_matchup(night: Night, teams: Teams, red: Team, blue: Team) -> Matchup? {
  proved require teams.has(red) and teams.has(blue) and may_meet(night, red, blue)
  claim never panics
  claim if result is some(matchup) { matchup.is_from(night, teams) }
  claim beats_teams(result, night, teams, red, blue)

  meeting = try closest_meeting(teams[red], teams[blue])
  Matchup {
    red: Goal { team: red, total: meeting.red.total, favorites: meeting.red.favorites },
    blue: Goal { team: blue, total: meeting.blue.total, favorites: meeting.blue.favorites },
    rank: rank_of(night, red, blue, meeting.gap(), meeting.favorites()),
  }
}

fn rank_of(night: Night, red: Team, blue: Team, apart: Int, pleased: Size) -> Rank {
  sides = sides_of(night, red, blue)
  Rank {
    gap: apart,
    is_rematch: is_rematch(night, sides),
    minus_streaks: -add_benched_streaks(night, sides),
    minus_favorites: -pleased,
    repeats: count_repeats(night, sides),
  }
}

// A stand-in for the two teams' lineup, for the rules that ignore roles. All play the first role.
fn sides_of(night: Night, red: Team, blue: Team) -> List<Place> {
  List.filled_by(night.friends.size, id => {
    if red.has(id) { :plays(:red, 0) } else if blue.has(id) { :plays(:blue, 0) } else { :sits_out }
  })
}

// The first wins a tie.
fn better(first: Matchup?, second: Matchup?) -> Matchup? {
  (some(a), some(b)) = (first, second) else return (first else second)
  if a.rank <= b.rank { a } else { b }
}

fn lineup_of(red: Cast, blue: Cast) -> List<Place> {
  List.filled_by(red.size, id => match (red[id], blue[id]) {
    (some(role), _) => :plays(:red, role)
    (none, some(role)) => :plays(:blue, role)
    (none, none) => :sits_out
  })
}
