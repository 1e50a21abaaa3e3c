// Why a friend can play just if they're on a listed team that can meet another.
part of placeless

spec fn lists_every_side(night: Night, teams: Teams) -> Bool {
  every cast: List<RoleId?> {
    if is_side(night, cast) {
      any team, _ in teams { is_team_of(team, cast) }
    }
  }
}

spec fn can_meet(teams: [Team], id: FriendId) -> Bool {
  any own in teams {
    own.has(id) and any other in teams { own.is_apart_from(other) }
  }
}

spec fn are_whole_teams(night: Night, teams: Teams, whole: [Team]) -> Bool {
  every team: Team {
    whole.has(team) == (teams.has(team) and is_whole(night, team))
  }
}

proof fn meeting_is_playing(night: Night, casting: Casting, whole: [Team], id: FriendId) {
  require casting.night == night, lists_every_side(night, casting.teams)
  require are_whole_teams(night, casting.teams, whole)
  claim can_meet(whole, id) == can_play(night, id)

  prove every places: List<Place> {
    if lets_play(night, places, id) { can_meet(whole, id) }
  } by {
    lineup_is_listed(night, casting.teams, whole, places, id)
  }

  prove every own in whole {
    every other in whole {
      if own.has(id) and own.is_apart_from(other) { can_play(night, id) }
    }
  } by {
    teams_make_lineup(night, casting, own, other, id)
  }
}

// One of the totals that a listed team can have.
spec fn goal_for(casting: Casting, team: Team) -> Goal {
  require casting.teams.has(team)
  claim result.team == team and result.favorites == 0 and result.is_in(casting.teams)

  first = range_list(0, max_total + 1).find_where(total => casting.teams[team].reaches(total, 0))
  Goal { team, total: first else 0, favorites: 0 }
}

// The lineup is only made here, to show that there is one.
proof fn teams_make_lineup(night: Night, casting: Casting, red: Team, blue: Team, id: FriendId) {
  require casting.night == night, casting.teams.has(red), casting.teams.has(blue)
  require is_whole(night, red), is_whole(night, blue), red.is_apart_from(blue), red.has(id)
  claim can_play(night, id)

  (reds, blues) = (casting.cast(goal_for(casting, red)), casting.cast(goal_for(casting, blue)))
  places = lineup_of(reds, blues)
  casts_cover_roles(night, places, reds, blues)
  prove parties_stay_together(night, places)
}

proof fn lineup_is_listed(
  night: Night,
  teams: Teams,
  whole: [Team],
  places: [Place],
  id: FriendId,
) {
  require lists_every_side(night, teams), are_whole_teams(night, teams, whole)
  require lets_play(night, places, id)
  claim can_meet(whole, id)

  red = places.map(place => role_on(place, :red))
  blue = places.map(place => role_on(place, :blue))
  casts_cover_roles(night, places, red, blue)

  prove every first in whole {
    every second in whole {
      if is_team_of(first, red) and is_team_of(second, blue) {
        first.is_apart_from(second)
          and second.is_apart_from(first)
          and (first.has(id) or second.has(id))
      }
    }
  }
}
