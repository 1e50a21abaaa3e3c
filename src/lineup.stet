// The rules of a lineup. A lineup is a list with one Place for each friend, in the Night's order,
// so nobody can be in two places.
part proofs/lineup

import ./night { FriendId, Night, RoleId, Side }

pub type Place = plays(Side, RoleId) | sits_out

pub fn Place.side(self) -> Side? {
  claim (result is none) == (self == :sits_out)
  claim if self is :plays(side, _) { result == side }

  match self {
    :plays(side, _) => side
    :sits_out => none
  }
}

pub spec fn is_legal(night: Night, places: [Place]) -> Bool {
  places.size == night.friends.size
    and nobody_is_miscast(night, places)
    and every_role_is_covered(night, places)
    and parties_stay_together(night, places)
}

// Whoever plays has one of tonight's roles, and not one that they refused.
pub spec fn nobody_is_miscast(night: Night, places: [Place]) -> Bool {
  require places.size == night.friends.size

  every id, friend in night.friends {
    if places[id] is :plays(_, role) { role < night.roles.size and not friend.refused.has(role) }
  }
}

// Even an illegal lineup needs this much, for its gap to mean anything.
pub spec fn has_known_roles(night: Night, places: [Place]) -> Bool {
  places.size == night.friends.size and every place in places {
    if place is :plays(_, role) { role < night.roles.size }
  }
}

pub spec fn every_role_is_covered(night: Night, places: [Place]) -> Bool {
  every id, role in night.roles {
    places.count(place => place == :plays(:red, id)) == role.seats
      and places.count(place => place == :plays(:blue, id)) == role.seats
  }
}

// A party is all on one side, or all sits out.
pub spec fn parties_stay_together(night: Night, places: [Place]) -> Bool {
  require places.size == night.friends.size

  every a, first in night.friends {
    every b, second in night.friends {
      if first.party == second.party { places[a].side() == places[b].side() }
    }
  }
}

// The first-listed friend who plays is on the red side.
pub spec fn starts_with_red(places: [Place]) -> Bool {
  every id, place in places {
    if place is :plays(:blue, _) {
      any earlier in 0..id { places[earlier] is :plays(:red, _) }
    }
  }
}

pub type Fault =
  | wrong_size
  | miscast(FriendId)
  | wrong_cover(Side, RoleId)
  | parted(FriendId, FriendId)

// The lineup really does break this rule, in this way.
pub spec fn Fault.is_in(self, night: Night, places: [Place]) -> Bool {
  if places.size != night.friends.size { return self == :wrong_size }
  match self {
    :wrong_size => false
    :miscast(id) => places.get(id) is some(:plays(_, role))
      and (role >= night.roles.size or night.friends[id].refused.has(role))
    :wrong_cover(side, id) => night.roles.get(id) is some(role)
      and places.count(place => place == :plays(side, id)) != role.seats
    :parted(a, b) => a < places.size
      and b < places.size
      and night.friends[a].party == night.friends[b].party
      and places[a].side() != places[b].side()
  }
}

// Returns a rule that the lineup breaks, if there is one.
pub fn find_fault(night: Night, places: [Place]) -> Fault? {
  claim (result is none) == is_legal(night, places)
  claim if result is some(fault) { fault.is_in(night, places) }

  if places.size != night.friends.size { return :wrong_size }
  find_miscast(night, places) else find_wrong_cover(night, places) else find_parted(night, places)
}

fn find_miscast(night: Night, places: [Place]) -> Fault? {
  require places.size == night.friends.size
  claim (result is none) == nobody_is_miscast(night, places)

  for id, friend in night.friends {
    if places[id] is :plays(_, role) and (role >= night.roles.size or friend.refused.has(role)) {
      return :miscast(id)
    }
  }

  none
}

fn find_wrong_cover(night: Night, places: [Place]) -> Fault? {
  claim (result is none) == every_role_is_covered(night, places)

  for id, role in night.roles {
    if places.count(place => place == :plays(:red, id)) != role.seats {
      return :wrong_cover(:red, id)
    }

    if places.count(place => place == :plays(:blue, id)) != role.seats {
      return :wrong_cover(:blue, id)
    }
  }

  none
}

fn find_parted(night: Night, places: [Place]) -> Fault? {
  require places.size == night.friends.size
  claim (result is none) == parties_stay_together(night, places)

  for a, first in night.friends {
    for b, second in night.friends {
      if first.party == second.party and places[a].side() != places[b].side() {
        return :parted(a, b)
      }
    }
  }

  none
}
