// Finds the friends whom the refusals and requests to stay together keep out of every lineup.
part proofs/placeless

import ./balance { Ratings }
import ./casting { Casting, Goal, Teams, is_side, is_team_of }
import ./lineup { Place, is_legal, parties_stay_together, the_rest_sit_out }
import ./night { FriendId, Night, RoleId, max_side_size, max_total }
import ./pairing { casts_cover_roles, is_whole, lineup_of, role_on, whole_teams }
import ./parties
import ./team { Team }

spec fn lets_play(night: Night, places: [Place], id: Int) -> Bool {
  is_legal(night, places) and places.get(id) is some(:plays(_, _))
}

spec fn can_play(night: Night, id: Int) -> Bool {
  any places: List<Place> { lets_play(night, places, id) }
}

// Leaves out the parties that are larger than a side, who are given that as the reason. `picked` is
// any legal lineup, and only those who sit out in it have to be looked into.
pub fn find(night: Night, picked: List<Place>) -> List<FriendId> {
  proved require is_legal(night, picked)
  claim never panics
  claim every id, friend in night.friends {
    result.has(id) == not (can_play(night, id) or night.is_too_large(friend.party))
  }

  claim every id in result { id < night.friends.size }
  claim every at in 1..result.size { result[at - 1] < result[at] }

  proof the_rest_sit_out(night, picked)

  if not picked.has(:sits_out) { return [] }

  casting = list_unrated(night)
  whole = whole_teams(night, casting.teams)
  prove every id: FriendId { can_meet(whole, id) == can_play(night, id) } by {
    meeting_is_playing(night, casting, whole, id)
  }

  large = parties.too_large(night)
  var found = List<FriendId>()
  for id, friend in night.friends {
    invariant every each in found { each < id }

    if picked[id] != :sits_out or large.any(party => party.id == friend.party) { continue }
    if not has_meeting(whole, id) { found.push(id) }
  }

  found
}

// Ratings have no say in what's legal, and if they're all 0, each team has just one total to list.
fn list_unrated(night: Night) -> Casting {
  proved require night.side_size() <= max_side_size
  claim never panics
  claim result.night == night and lists_every_side(night, result.teams)

  zeros: Ratings = List.filled(night.friends.size, List.filled(night.roles.size, 0))
  Casting.list(night, zeros)
}

// Whether this friend is on a team that has nobody in common with another.
fn has_meeting(teams: [Team], id: FriendId) -> Bool {
  claim result == can_meet(teams, id)

  teams.any(own => own.has(id) and teams.any(other => own.is_apart_from(other)))
}
