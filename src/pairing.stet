// How two teams make a legal lineup. matchup.stet looks for the best two, and placeless.stet for
// any two that let a friend play.
part proofs/pairing

import ./casting { Cast, Teams, is_side }
import ./lineup { Place, every_role_is_covered, nobody_is_miscast }
import ./night { Night, RoleId, Side }
import ./team { Team }

// The team has all of each party, or none of it.
pub spec fn is_whole(night: Night, team: Team) -> Bool {
  every a, first in night.friends {
    every b, second in night.friends {
      if first.party == second.party { team.has(a) == team.has(b) }
    }
  }
}

pub fn whole_teams(night: Night, teams: Teams) -> List<Team> {
  claim every team: Team {
    result.has(team) == (teams.has(team) and is_whole(night, team))
  }

  teams.keys().filter(team => parts_nobody(night, team))
}

fn parts_nobody(night: Night, team: Team) -> Bool {
  claim result == is_whole(night, team)

  for a, first in night.friends {
    for b, second in night.friends {
      if first.party == second.party and team.has(a) != team.has(b) { return false }
    }
  }

  true
}

pub fn lineup_of(red: Cast, blue: Cast) -> List<Place> {
  proved require red.size == blue.size

  List.filled_by(red.size, id => match (red[id], blue[id]) {
    (some(role), _) => :plays(:red, role)
    (none, some(role)) => :plays(:blue, role)
    (none, none) => :sits_out
  })
}
