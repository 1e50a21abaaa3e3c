// Why a lineup covers the roles just if each of its sides' casts does.
part of pairing

pub spec fn role_on(place: Place, side: Side) -> RoleId? {
  if place is :plays(own_side, role) and own_side == side { role } else { none }
}

pub spec fn is_cast_of(cast: [RoleId?], places: [Place], side: Side) -> Bool {
  cast.size == places.size and every id, place in places { cast[id] == role_on(place, side) }
}

pub proof fn casts_cover_roles(night: Night, places: [Place], red: [RoleId?], blue: [RoleId?]) {
  require places.size == night.friends.size
  require is_cast_of(red, places, :red), is_cast_of(blue, places, :blue)
  claim (is_side(night, red) and is_side(night, blue))
    == (nobody_is_miscast(night, places) and every_role_is_covered(night, places))

  prove every id in 0..night.roles.size {
    red.count(each => each == id) == places.count(place => place == :plays(:red, id))
      and blue.count(each => each == id) == places.count(place => place == :plays(:blue, id))
  }
}
