// Why two partial lineups whose shapes fit together make a legal lineup. Unlike the lemmas in
// shape.stet, these know nothing of the lineup beforehand.
part of shape

spec fn pledge_at(places: [Place], id: Int) -> Pledge {
  pledge_of((places.get(id) else :sits_out).side())
}

// The place is the bench, or one of tonight's roles that this friend hasn't refused.
pub spec fn is_willing(night: Night, id: Int, place: Place) -> Bool {
  night.friends.get(id) is some(friend)
    and if place is :plays(_, role) { role < night.roles.size and not friend.refused.has(role) }
}

// The placed friends break no rule among themselves, and the shape says where any of their parties
// that's unfinished has gone.
pub spec fn Shape.vouches_for(self, night: Night, places: [Place], placed: [Int]) -> Bool {
  @counts(night, places, placed)
    and (every id in placed {
      places.get(id) is some(place) and is_willing(night, id, place)
    })
    and parties_agree(night, places, placed)
    and @edge.has_pledges(night, places, placed)
}

spec fn parties_agree(night: Night, places: [Place], placed: [Int]) -> Bool {
  every a, first in night.friends {
    every b, second in night.friends {
      if placed.has(a) and placed.has(b) and first.party == second.party {
        pledge_at(places, a) == pledge_at(places, b)
      }
    }
  }
}

spec fn Edge.has_pledges(self, night: Night, places: [Place], placed: [Int]) -> Bool {
  every id, friend in night.friends {
    if placed.has(id) and has_unplaced(night, placed, friend.party) {
      @pledges[friend.party] == pledge_at(places, id)
    }
  }
}

// A place that isn't turned down breaks no rule.
pub proof fn next_shape_vouches(
  shape: Shape,
  next: Shape,
  room: Room,
  turn: Turn,
  night: Night,
  places: [Place],
  placed: [Int],
) {
  require placed.size < max_friends, turn.comes_after(night, placed), not placed.has(turn.id)
  require turn.id < places.size, is_willing(night, turn.id, places[turn.id])
  require shape.vouches_for(night, places, placed)
  require shape.with_friend(room, turn, places[turn.id]) == next
  claim next.vouches_for(night, places, placed + [turn.id])

  prove parties_agree(night, places, placed + [turn.id])
}

proof fn full_room_covers_roles(room: Room, night: Night, places: [Place]) {
  require room.is_sized_for(night), room.is_filled_by(places)
  claim every_role_is_covered(night, places)

  prove every id, role in night.roles {
    places.count(place => place == :plays(:red, id)) == role.seats
      and places.count(place => place == :plays(:blue, id)) == role.seats
  } by {
    slot_is_a_place(places, :plays(:red, id))
    slot_is_a_place(places, :plays(:blue, id))
  }
}

// The two edges take every seat between them, and agree on the parties that span both halves.
pub spec fn Edge.fits(self, other: Edge, room: Room) -> Bool {
  @pledges == other.pledges
    and every slot in 0..slot_count { @taken[slot] + other.taken[slot] == room.sizes[slot] }
}

pub proof fn joined_halves_are_legal(
  a: Shape,
  b: Shape,
  room: Room,
  night: Night,
  places: [Place],
  left: [Int],
  right: [Int],
) {
  require places.size == night.friends.size, are_halves(places.size, left, right)
  require room.is_sized_for(night), a.edge.fits(b.edge, room)
  require a.vouches_for(night, places, left), b.vouches_for(night, places, right)
  claim is_legal(night, places)

  // The halves take every seat between them, so every role is covered.
  prove room.is_filled_by(places)

  full_room_covers_roles(room, night, places)

  // A party that spans both halves is unfinished in each, so their equal pledges keep it together.
  prove parties_stay_together(night, places)
}
