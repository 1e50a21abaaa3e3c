// Finds the fairest lineup, by trying every two teams against each other. The search in search.stet
// would need a shape for each sum of streaks and each count of favorites, which takes minutes. Here
// the two teams settle who sits out and who are teammates, and only their totals are left to
// choose.
part proofs/matchup

import ./balance {
  Ratings, count_repeats, gap, is_rematch, old_teammates, rates_everyone, repeats, total,
}
import ./casting { Casting, Goal, Teams, favorites_of, is_side, is_team_of, lists_cast, total_of }
import ./fairness { Rank, add_benched_streaks, benched_streaks, favorites, is_as_fair }
import ./lineup { Place, is_legal, parties_stay_together, starts_with_red, the_rest_sit_out }
import ./night { Leeway, Night, RoleId, Side, max_friends, opposite }
import ./pairing { casts_cover_roles, is_cast_of, is_whole, lineup_of, role_on, whole_teams }
import ./team { Team }
import ./totals { Meeting, Replies, Total, excess }

// Returns none if no lineup keeps the rules.
pub fn fairest_lineup(night: Night, ratings: Ratings, leeway: Leeway) -> List<Place>? {
  proved require rates_everyone(night, ratings)
  claim never panics
  claim if result is some(places) { is_legal(night, places) and starts_with_red(places) }
  claim every rival: List<Place> {
    if is_legal(night, rival) {
      result is some(places) and is_as_fair(night, ratings, leeway, places, rival)
    }
  }

  prove every rival: List<Place> {
    if is_legal(night, rival) { night.spare_friends() >= 0 }
  } by {
    the_rest_sit_out(night, rival)
  }

  if night.spare_friends() < 0 { return none }
  casting = Casting.list(night, ratings)
  found = best_matchup(night, leeway, casting.teams)
  prove every rival: List<Place> {
    if is_legal(night, rival) {
      beats(found, night, leeway, rival, gap(ratings, rival), favorites(night, ratings, rival))
    }
  } by {
    matchup_beats_lineup(found, casting.teams, night, leeway, ratings, rival)
  }

  best = try found
  (red, blue) = (casting.cast(best.red), casting.cast(best.blue))
  places = lineup_of(red, blue)
  proof matchup_makes_lineup(best, casting.teams, night, leeway, ratings, places, red, blue)
  places
}

data Matchup { red: Goal, blue: Goal, rank: Rank }

fn best_matchup(night: Night, leeway: Leeway, teams: Teams) -> Matchup? {
  claim never panics
  claim if result is some(best) { best.is_from(night, leeway, teams) }
  claim beats_all(result, night, leeway, teams)

  whole = whole_teams(night, teams)
  var best: Matchup? = none
  for done, red in whole {
    invariant every first in whole[..done] {
      every second in whole {
        if may_meet(night, first, second) { beats_teams(best, night, leeway, teams, first, second) }
      }
    }

    best = best_against(night, leeway, teams, red, whole, best)
  }

  best
}

// Returns the best that this red team can do against these, unless that's no better than `so_far`.
fn best_against(
  night: Night,
  leeway: Leeway,
  teams: Teams,
  red: Team,
  whole: [Team],
  so_far: Matchup?,
) -> Matchup? {
  proved require teams.has(red) and is_whole(night, red)
  proved require every team in whole { teams.has(team) and is_whole(night, team) }
  claim never panics
  claim result == so_far or result is some(best) and best.is_from(night, leeway, teams)
  claim if so_far is some(kept) { result is some(best) and best.rank <= kept.rank }
  claim every blue in whole {
    if may_meet(night, red, blue) { beats_teams(result, night, leeway, teams, red, blue) }
  }

  // Swapping colors changes no rank, so only red is tried with the first-listed player.
  rivals = whole
    .filter(blue => red.is_apart_from(blue) and red.comes_before(blue))
    .filter(blue => not (so_far is some(kept) and loses_on_turns(kept.rank, night, red, blue)))
  if rivals.is_empty() { return so_far }

  replies = Replies.of(teams[red], leeway)
  var best = so_far
  for at, blue in rivals {
    invariant every each in rivals[..at] { beats_teams(best, night, leeway, teams, red, each) }

    meeting = replies.best_meeting(teams[blue]) else continue
    if best is some(kept) and kept.rank <= rank_at_best(night, leeway, red, blue, meeting) {
      continue
    }

    best = better(best, matchup_of(night, leeway, red, blue, meeting))
  }

  best
}

// Once the sides are even, most teams lose on turns alone, whatever their totals.
fn loses_on_turns(rank: Rank, night: Night, red: Team, blue: Team) -> Bool {
  rank.excess == 0
    and not rank.is_rematch
    and rank.minus_streaks < -add_benched_streaks(night, sides_of(night, red, blue))
}

// The teams' rank if they repeated nothing of last night, which is slower to look into.
fn rank_at_best(night: Night, leeway: Leeway, red: Team, blue: Team, meeting: Meeting) -> Rank {
  Rank {
    excess: excess(meeting.gap(), leeway),
    is_rematch: false,
    minus_streaks: -add_benched_streaks(night, sides_of(night, red, blue)),
    minus_favorites: -meeting.favorites(),
    repeats: 0,
    gap: meeting.gap(),
  }
}

fn matchup_of(night: Night, leeway: Leeway, red: Team, blue: Team, meeting: Meeting) -> Matchup {
  sides = sides_of(night, red, blue)
  Matchup {
    red: Goal { team: red, total: meeting.red.total, favorites: meeting.red.favorites },
    blue: Goal { team: blue, total: meeting.blue.total, favorites: meeting.blue.favorites },
    rank: Rank {
      ..rank_at_best(night, leeway, red, blue, meeting),
      is_rematch: is_rematch(night, sides),
      repeats: count_repeats(night, sides),
    },
  }
}

// A stand-in for the two teams' lineup, for the rules that ignore roles. All play the first role.
fn sides_of(night: Night, red: Team, blue: Team) -> List<Place> {
  List.filled_by(night.friends.size, id => {
    if red.has(id) { :plays(:red, 0) } else if blue.has(id) { :plays(:blue, 0) } else { :sits_out }
  })
}

// The first wins a tie.
fn better(first: Matchup?, second: Matchup) -> Matchup {
  if first is some(kept) and kept.rank <= second.rank { kept } else { second }
}
