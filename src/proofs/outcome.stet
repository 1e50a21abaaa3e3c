// Why a party that outnumbers a side can't play.
part of outcome

spec fn in_first_roles(places: [Place], side: Side, role_count: Int) -> Int {
  places.count(place => place is :plays(own_side, role) and own_side == side and role < role_count)
}

proof fn side_is_full(night: Night, places: [Place], side: Side, role_count: Int) {
  require is_legal(night, places), 0 <= role_count <= night.roles.size
  decreases role_count
  claim in_first_roles(places, side, role_count)
    == night.roles[..role_count].sum(role => role.seats)

  if role_count > 0 {
    side_is_full(night, places, side, role_count - 1)
    one_more_role(places, side, role_count - 1)
  }
}

proof fn one_more_role(places: [Place], side: Side, role: RoleId) {
  claim in_first_roles(places, side, role + 1)
    == in_first_roles(places, side, role) + places.count(place => place == :plays(side, role))
}
