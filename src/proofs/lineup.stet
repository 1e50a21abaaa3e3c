// How many friends a legal lineup has on each side, and on the bench.
part of lineup

pub proof fn side_is_full(night: Night, places: [Place], side: Side) {
  require is_legal(night, places)
  claim places.count(place => place.side() == side) == night.side_size()

  first_roles_are_full(night, places, side, night.roles.size)
}

pub proof fn the_rest_sit_out(night: Night, places: [Place]) {
  require is_legal(night, places)
  claim places.count(place => place == :sits_out) == night.spare_friends()

  side_is_full(night, places, :red)
  side_is_full(night, places, :blue)
  prove places.size
    == places.count(place => place.side() == :red)
      + places.count(place => place.side() == :blue)
      + places.count(place => place == :sits_out)
}

spec fn in_first_roles(places: [Place], side: Side, role_count: Int) -> Int {
  places.count(place => place is :plays(own_side, role) and own_side == side and role < role_count)
}

proof fn first_roles_are_full(night: Night, places: [Place], side: Side, role_count: Int) {
  require is_legal(night, places), 0 <= role_count <= night.roles.size
  decreases role_count
  claim in_first_roles(places, side, role_count)
    == night.roles[..role_count].sum(role => role.seats)

  if role_count > 0 {
    first_roles_are_full(night, places, side, role_count - 1)
    one_more_role(places, side, role_count - 1)
  }
}

proof fn one_more_role(places: [Place], side: Side, role: RoleId) {
  claim in_first_roles(places, side, role + 1)
    == in_first_roles(places, side, role) + places.count(place => place == :plays(side, role))
}
