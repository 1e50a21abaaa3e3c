// Finds the fairest lineup, by trying every two teams against each other. The search in search.stet
// would need a shape for each sum of streaks and each count of favorites, which takes minutes. Here
// the two teams settle who sits out and who are teammates, and only their totals are left to
// choose.
import ./balance { Ratings, count_repeats, is_rematch, rates_everyone }
import ./casting { Cast, Casting, Goal, Teams }
import ./fairness { Rank, add_benched_streaks, is_as_fair }
import ./lineup { Place, is_legal, starts_with_red }
import ./night { Night }
import ./team { Team }
import ./totals { closest_meeting }

// Returns none if no lineup keeps the rules.
pub fn fairest_lineup(night: Night, ratings: Ratings) -> List<Place>? {
  proved require rates_everyone(night, ratings)
  claim never panics
  claim if result is some(places) { is_legal(night, places) and starts_with_red(places) }
  claim every rival: List<Place> {
    if is_legal(night, rival) {
      result is some(places) and is_as_fair(night, ratings, places, rival)
    }
  }

  if night.spare_friends() < 0 { return none }
  casting = Casting.list(night, ratings)
  best = try best_matchup(night, casting.teams)
  lineup_of(casting.cast(best.red), casting.cast(best.blue))
}

data Matchup { red: Goal, blue: Goal, rank: Rank }

fn best_matchup(night: Night, teams: Teams) -> Matchup? {
  whole = teams.keys().filter(team => parts_nobody(night, team))
  var best: Matchup? = none
  for red in whole {
    for blue in whole {
      // Swapping colors changes no rank, so only red is tried with the first-listed player.
      if not (red.is_apart_from(blue) and red.comes_before(blue)) { continue }
      if best is some(kept) and rules_out(kept.rank, night, red, blue) { continue }
      best = better(best, closest_matchup(night, teams, red, blue))
    }
  }

  best
}

fn parts_nobody(night: Night, team: Team) -> Bool {
  for a, first in night.friends {
    for b, second in night.friends {
      if first.party == second.party and team.has(a) != team.has(b) { return false }
    }
  }

  true
}

// Once the sides are level, most teams lose on turns alone, and their totals needn't be compared.
fn rules_out(rank: Rank, night: Night, red: Team, blue: Team) -> Bool {
  rank.gap == 0
    and not rank.is_rematch
    and rank.minus_streaks < -add_benched_streaks(night, sides_of(night, red, blue))
}

fn closest_matchup(night: Night, teams: Teams, red: Team, blue: Team) -> Matchup? {
  meeting = try closest_meeting(teams[red], teams[blue])
  sides = sides_of(night, red, blue)
  Matchup {
    red: Goal { team: red, total: meeting.red.total, favorites: meeting.red.favorites },
    blue: Goal { team: blue, total: meeting.blue.total, favorites: meeting.blue.favorites },
    rank: Rank {
      gap: meeting.gap(),
      is_rematch: is_rematch(night, sides),
      minus_streaks: -add_benched_streaks(night, sides),
      minus_favorites: -meeting.favorites(),
      repeats: count_repeats(night, sides),
    },
  }
}

// A stand-in for the two teams' lineup, for the rules that ignore roles. All play the first role.
fn sides_of(night: Night, red: Team, blue: Team) -> List<Place> {
  List.filled_by(night.friends.size, id => {
    if red.has(id) { :plays(:red, 0) } else if blue.has(id) { :plays(:blue, 0) } else { :sits_out }
  })
}

// The first wins a tie.
fn better(first: Matchup?, second: Matchup?) -> Matchup? {
  (some(a), some(b)) = (first, second) else return (first else second)
  if a.rank <= b.rank { a } else { b }
}

fn lineup_of(red: Cast, blue: Cast) -> List<Place> {
  List.filled_by(red.size, id => match (red[id], blue[id]) {
    (some(role), _) => :plays(:red, role)
    (none, some(role)) => :plays(:blue, role)
    (none, none) => :sits_out
  })
}
