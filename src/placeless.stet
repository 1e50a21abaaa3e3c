// Finds the friends whom the refusals and requests to stay together keep out of every lineup.
part proofs/placeless

import ./balance { Ratings }
import ./casting { Casting, Goal, Teams, favorites_of, is_side, is_team_of, lists_cast, total_of }
import ./lineup { Place, is_legal, parties_stay_together, the_rest_sit_out }
import ./night { FriendId, Night, RoleId, max_side_size }
import ./pairing { casts_cover_roles, is_whole, lineup_of, role_on, whole_teams }
import ./team { Team }

spec fn lets_play(night: Night, places: [Place], id: Int) -> Bool {
  is_legal(night, places) and places.get(id) is some(:plays(_, _))
}

spec fn can_play(night: Night, id: Int) -> Bool {
  any places: List<Place> { lets_play(night, places, id) }
}

// Leaves out the parties that are larger than a side, who are given that as the reason. `picked` is
// any legal lineup, and only those who sit out in it have to be looked into.
pub fn find(night: Night, picked: List<Place>) -> List<FriendId> {
  proved require is_legal(night, picked)
  claim never panics
  claim every id, friend in night.friends {
    result.has(id) == not (can_play(night, id) or night.is_too_large(friend.party))
  }

  claim every id in result { id < night.friends.size }
  claim every at in 1..result.size { result[at - 1] < result[at] }

  proof the_rest_sit_out(night, picked)
  prove every id in 0..night.friends.size {
    picked[id] == :sits_out or lets_play(night, picked, id)
  }

  if not picked.has(:sits_out) { return [] }

  casting = list_unrated(night)
  whole = whole_teams(night, casting.teams).filter(team => goal_for(team).is_in(casting.teams))
  prove has_every_team(night, whole) by { teams_are_listed(night, casting.teams, whole) }

  var found = List<FriendId>()
  for id, friend in night.friends {
    invariant every each in found { each < id }

    party_size = night.friends.count(other => other.party == friend.party)
    if picked[id] != :sits_out or party_size > night.side_size() { continue }
    if lineup_with(night, casting, whole, id) is none { found.push(id) }
  }

  found
}

// Ratings have no say in what's legal, and if they're all 0, each team has just one total to list.
fn list_unrated(night: Night) -> Casting {
  proved require night.side_size() <= max_side_size
  claim never panics
  claim result.night == night and lists_every_side(night, result.teams)

  zeros: Ratings = List.filled(night.friends.size, List.filled(night.roles.size, 0))
  casting = Casting.list(night, zeros)
  prove every cast: List<RoleId?> {
    total_of(zeros, cast) == 0 and favorites_of(night, zeros, cast) >= 0
  }

  casting
}

fn goal_for(team: Team) -> Goal { Goal { team, total: 0, favorites: 0 } }

// Returns a legal lineup in which this friend plays, if there is one.
fn lineup_with(night: Night, casting: Casting, whole: [Team], id: FriendId) -> List<Place>? {
  proved require casting.night == night and has_every_team(night, whole)
  proved require every team in whole {
    goal_for(team).is_in(casting.teams) and is_whole(night, team)
  }

  claim never panics
  claim if result is some(places) { lets_play(night, places, id) }
  claim if result is none { not can_play(night, id) }

  (red, blue) = try two_teams_with(whole, id)
  (reds, blues) = (casting.cast(goal_for(red)), casting.cast(goal_for(blue)))
  places = lineup_of(reds, blues)
  proof casts_cover_roles(night, places, reds, blues)
  prove parties_stay_together(night, places)
  places
}

// Returns a team that has this friend, and one that it can meet.
fn two_teams_with(teams: [Team], id: FriendId) -> (Team, Team)? {
  claim (result is not none) == can_meet(teams, id)
  claim if result is some((own, other)) {
    teams.has(own) and teams.has(other) and own.has(id) and own.is_apart_from(other)
  }

  for own in teams {
    if own.has(id) and teams.first_where(other => own.is_apart_from(other)) is some(other) {
      return (own, other)
    }
  }

  none
}
