// Why both teams of every legal lineup are among those that are tried.
part of placeless

spec fn lists_every_side(night: Night, teams: Teams) -> Bool {
  every cast: List<RoleId?> {
    if is_side(night, cast) {
      any team, totals in teams { is_team_of(team, cast) and totals.reaches(0, 0) }
    }
  }
}

spec fn can_meet(teams: [Team], id: FriendId) -> Bool {
  any own in teams {
    own.has(id) and any other in teams { own.is_apart_from(other) }
  }
}

// Whoever plays in a legal lineup is on one of these teams, which can meet another.
spec fn has_every_team(night: Night, whole: [Team]) -> Bool {
  every places: List<Place>, id: FriendId {
    if lets_play(night, places, id) { can_meet(whole, id) }
  }
}

spec fn are_whole_teams(night: Night, teams: Teams, whole: [Team]) -> Bool {
  every team, totals in teams {
    if totals.reaches(0, 0) and is_whole(night, team) { whole.has(team) }
  }
}

proof fn teams_are_listed(night: Night, teams: Teams, whole: [Team]) {
  require lists_every_side(night, teams), are_whole_teams(night, teams, whole)
  claim has_every_team(night, whole)

  prove every places: List<Place>, id: FriendId {
    if lets_play(night, places, id) { can_meet(whole, id) }
  } by {
    lineup_is_listed(night, teams, whole, places, id)
  }
}

proof fn lineup_is_listed(
  night: Night,
  teams: Teams,
  whole: [Team],
  places: [Place],
  id: FriendId,
) {
  require lists_every_side(night, teams), are_whole_teams(night, teams, whole)
  require lets_play(night, places, id)
  claim can_meet(whole, id)

  red = places.map(place => role_on(place, :red))
  blue = places.map(place => role_on(place, :blue))
  casts_cover_roles(night, places, red, blue)

  prove every first in whole {
    every second in whole {
      if is_team_of(first, red) and is_team_of(second, blue) {
        first.is_apart_from(second)
          and second.is_apart_from(first)
          and (first.has(id) or second.has(id))
      }
    }
  }
}
