// Why the list has each way to cast a side, and why each entry can be traced back to one.
part of casting

pub spec fn role_in(cast: [RoleId?], id: Int) -> RoleId? {
  if 0 <= id < cast.size { cast[id] } else { none }
}

pub spec fn rating_in(ratings: Ratings, cast: [RoleId?], id: Int) -> Int {
  role = role_in(cast, id) else return 0
  ratings.get(id)?.get(role) else 0
}

pub spec fn is_pleased(night: Night, ratings: Ratings, cast: [RoleId?], id: Int) -> Bool {
  role_in(cast, id) is some(role) and likes(night, ratings, id, role)
}

pub spec fn total_of(ratings: Ratings, cast: [RoleId?]) -> Int {
  range_list(0, cast.size).sum(id => rating_in(ratings, cast, id))
}

pub spec fn favorites_of(night: Night, ratings: Ratings, cast: [RoleId?]) -> Int {
  range_list(0, cast.size).count(id => is_pleased(night, ratings, cast, id))
}

pub spec fn is_team_of(team: Team, cast: [RoleId?]) -> Bool {
  every id in 0..max_friends { team.has(id) == (role_in(cast, id) is not none) }
}

spec fn is_willing(night: Night, cast: [RoleId?]) -> Bool {
  cast.size == night.friends.size and every id, friend in night.friends {
    if cast[id] is some(role) { role < night.roles.size and not friend.refused.has(role) }
  }
}

// Each seat of a side is taken, by someone who hasn't refused its role.
pub spec fn is_side(night: Night, cast: [RoleId?]) -> Bool {
  is_willing(night, cast)
    and every id, role in night.roles { cast.count(each => each == id) == role.seats }
}

// The same, for just these seats.
spec fn fills(night: Night, cast: [RoleId?], seats: [RoleId]) -> Bool {
  is_willing(night, cast) and every role in 0..max_side_size {
    cast.count(each => each == role) == seats.count(each => each == role)
  }
}

spec fn are_seats(night: Night, seats: [RoleId]) -> Bool {
  seats.size == night.side_size()
    and (every role in seats { role < night.roles.size })
    and every id, role in night.roles { seats.count(each => each == id) == role.seats }
}

proof fn side_fills_seats(night: Night, cast: [RoleId?], seats: [RoleId]) {
  require are_seats(night, seats)
  claim is_side(night, cast) == fills(night, cast, seats)
}

// The list has this cast's team and total, with at least as many in a favorite role.
pub spec fn lists_cast(teams: Teams, night: Night, ratings: Ratings, cast: [RoleId?]) -> Bool {
  any team, totals in teams {
    is_team_of(team, cast)
      and totals.reaches(total_of(ratings, cast), favorites_of(night, ratings, cast))
  }
}

spec fn Offer.is_for(self, night: Night, ratings: Ratings, role: RoleId) -> Bool {
  night.friends.get(@id) is some(friend)
    and role < night.roles.size
    and not friend.refused.has(role)
    and ratings.get(@id)?.get(role) == @rating
    and @is_favorite == likes(night, ratings, @id, role)
}

spec fn are_offers(offers: [Offer], night: Night, ratings: Ratings, role: RoleId) -> Bool {
  (every offer in offers { offer.is_for(night, ratings, role) })
    and every id, friend in night.friends {
      friend.refused.has(role) or any offer in offers { offer.id == id }
    }
}

spec fn all_within(teams: Teams, players: Int) -> Bool {
  every _, totals in teams { totals.is_within(players) }
}

// No team is listed unless there's some way to seat it.
spec fn all_have_totals(teams: Teams) -> Bool {
  every _, totals in teams {
    any total in 0..max_total + 1 { totals.reaches(total, 0) }
  }
}

// The later list has this team with the offer taken up, and all that its totals then come to.
spec fn has_joined(later: Teams, team: Team, totals: Totals, offer: Offer) -> Bool {
  later.get(team.plus(offer.id)) is some(larger) and every total: Int, favorites: Int {
    if totals.reaches(total - offer.rating, favorites - Int(offer.is_favorite)) {
      larger.reaches(total, favorites)
    }
  }
}

spec fn has_all_joined(earlier: Teams, offers: [Offer], later: Teams) -> Bool {
  every team, totals in earlier {
    every offer in offers { team.has(offer.id) or has_joined(later, team, totals, offer) }
  }
}

// One of the offers makes this entry from an entry of the earlier list.
spec fn has_source(
  earlier: Teams,
  offers: [Offer],
  larger: Team,
  total: Int,
  favorites: Int,
) -> Bool {
  any team, totals in earlier {
    any offer in offers {
      not team.has(offer.id)
        and team.plus(offer.id) == larger
        and totals.reaches(total - offer.rating, favorites - Int(offer.is_favorite))
    }
  }
}

spec fn all_have_sources(earlier: Teams, offers: [Offer], later: Teams) -> Bool {
  every team, totals in later {
    every total: Int, favorites: Int {
      if totals.reaches(total, favorites) { has_source(earlier, offers, team, total, favorites) }
    }
  }
}

// The list as it was before this step, or after the last.
spec fn list_before(steps: [Step], last: Teams, at: Int) -> Teams {
  if 0 <= at < steps.size { steps[at].before } else { last }
}

spec fn is_start(teams: Teams) -> Bool {
  every team, totals in teams { team == Team.empty() and totals.is_within(0) }
}

// The larger cast has one more friend than the smaller, in this role.
spec fn adds_one(smaller: [RoleId?], larger: [RoleId?], id: Int, role: RoleId) -> Bool {
  0 <= id < smaller.size
    and smaller[id] is none
    and larger == smaller[..id] + [some(role)] + smaller[id + 1..]
}

proof fn one_more_player(
  night: Night,
  ratings: Ratings,
  smaller: [RoleId?],
  larger: [RoleId?],
  id: Int,
  role: RoleId,
) {
  require adds_one(smaller, larger, id, role)
  claim total_of(ratings, larger) == total_of(ratings, smaller) + rating_in(ratings, larger, id)
  claim favorites_of(night, ratings, larger)
    == favorites_of(night, ratings, smaller) + Int(likes(night, ratings, id, role))
  claim every other in 0..max_side_size {
    larger.count(each => each == other) == smaller.count(each => each == other) + Int(other == role)
  }
}

proof fn nobody_is_listed(teams: Teams, night: Night, ratings: Ratings, cast: [RoleId?]) {
  require teams.get(Team.empty()) == Totals.of_nobody(), fills(night, cast, [])
  claim lists_cast(teams, night, ratings, cast)

  prove every id in 0..cast.size { cast[id] is none }
}

// Take out someone who has the last seat's role. The rest were listed, and this friend joined them.
proof fn one_more_seat(
  earlier: Teams,
  later: Teams,
  offers: [Offer],
  night: Night,
  ratings: Ratings,
  cast: [RoleId?],
  seats: [RoleId],
  role: RoleId,
) {
  require are_offers(offers, night, ratings, role), has_all_joined(earlier, offers, later)
  require every smaller: List<RoleId?> {
    if fills(night, smaller, seats) { lists_cast(earlier, night, ratings, smaller) }
  }

  require fills(night, cast, seats + [role])
  claim lists_cast(later, night, ratings, cast)

  prove cast.count(each => each == role) > 0

  id = cast.find_where(each => each == role) else 0
  smaller = cast[..id] + [none] + cast[id + 1..]
  one_more_player(night, ratings, smaller, cast, id, role)
  prove fills(night, smaller, seats)
  prove lists_cast(earlier, night, ratings, smaller)
  prove every team, totals in earlier {
    every offer in offers {
      if offer.id == id
          and is_team_of(team, smaller)
          and totals.reaches(total_of(ratings, smaller), favorites_of(night, ratings, smaller)) {
        has_joined(later, team, totals, offer)
          and is_team_of(team.plus(offer.id), cast)
          and later.get(team.plus(offer.id)) is some(larger)
          and larger.reaches(total_of(ratings, cast), favorites_of(night, ratings, cast))
      }
    }
  }
}

// The cast has the goal's team and total, and at least its favorites.
pub spec fn Goal.is_met_by(self, night: Night, ratings: Ratings, cast: [RoleId?]) -> Bool {
  is_side(night, cast)
    and is_team_of(@team, cast)
    and total_of(ratings, cast) == @total
    and favorites_of(night, ratings, cast) >= @favorites
}
