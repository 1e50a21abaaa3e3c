import random
import ./balance { Rating }
import ./night { Friend, Role, RoleId, Side }

// The model is written from the spec's words, and calls nothing of the search's or the rules'. It
// hands out the seats in every possible way.
data Seat { side: Side, role: RoleId }

fn all_seats(night: Night) -> List<Seat> {
  var seats = List<Seat>()
  for side in Side.all {
    for role, each in night.roles { seats.grow_by(each.seats, Seat { side, role }) }
  }

  seats
}

fn each_lineup(night: Night, seats: [Seat], edit places: List<Place>, visit: fn([Place])) {
  seat = seats.first() else return visit(places)
  for id, friend in night.friends {
    if places[id] != :sits_out or friend.refused.has(seat.role) { continue }
    places[id] = :plays(seat.side, seat.role)
    each_lineup(night, seats[1..], edit places, visit)
    places[id] = :sits_out
  }
}

fn side_in(place: Place) -> Side? {
  if place is :plays(side, _) { side } else { none }
}

// Returns the gap, the repeated pairs and whether it's a rematch, or none if it parts a party.
fn judge(night: Night, ratings: Ratings, places: [Place]) -> (Int, Int, Bool)? {
  var lead = 0, pairs = 0, is_same_match = true
  for a, friend in night.friends {
    if (friend.last_side == none) != (places[a] == :sits_out) { is_same_match = false }
    if places[a] is :plays(side, role) {
      lead += if side == :red { ratings[a][role] } else { -ratings[a][role] }
    }

    for b in 0..a {
      is_same_place = side_in(places[a]) == side_in(places[b])
      if friend.party == night.friends[b].party and not is_same_place { return none }
      were_teammates = friend.last_side != none and friend.last_side == night.friends[b].last_side
      if were_teammates and is_same_place and places[a] != :sits_out { pairs += 1 }
      if is_same_place != (friend.last_side == night.friends[b].last_side) { is_same_match = false }
    }
  }

  (lead.abs(), pairs, is_same_match)
}

fn expect_best(night: Night, ratings: Ratings) {
  found = best_lineup(night, ratings)
  var places = List.filled(night.friends.size, Place.sits_out)
  var best: (Int, Int, Bool)? = none, is_listed = false
  each_lineup(night, all_seats(night), edit places, lineup => {
    cost = judge(night, ratings, lineup) else return
    if best is none or best is some(least) and cost < least { best = cost }
    if found is some(chosen) and chosen == lineup { is_listed = true }
  })

  expect is_listed == (best is not none)
  expect found.map(chosen => judge(night, ratings, chosen) else (-1, -1, false)) == best
}

const games: List<List<Int>> = [[1], [2], [1, 1], [3], [2, 1], [1, 1, 1]]

// A night of up to seven friends, who are sometimes too few. Coarse ratings make ties common.
fn small_night(seed: u64) -> (Night, Ratings) {
  var rng = random.new(seed)
  roles = games[rng.below(games.size)].map(seats => Role { name: "role", seats })
  size = min(2 * roles.sum(role => role.seats) - 1 + rng.below(5), 7)
  step = [1, 25, 100][rng.below(3)]
  var friends = List<Friend>(), ratings = Ratings()
  for id in 0..size {
    var friend = Friend {
      name: "{id}",
      party: if rng.below(4) == 0 { rng.below(size) } else { id },
    }

    friend.last_side = [none, some(Side.red), some(Side.blue)][rng.below(3)]
    var row = List<Rating>()
    for role in 0..roles.size {
      row.push(step * rng.below(100 / step + 1))
      if rng.below(5) == 0 { friend.refused.push(role) }
    }

    friends.push(friend)
    ratings.push(row)
  }

  (Night { roles, friends }, ratings)
}

test "the search agrees with trying every lineup" (seed: u64) {
  (night, ratings) = small_night(seed)
  expect_best(night, ratings)
}

test "small nights are a mix of possible and impossible ones" {
  var possible = 0
  for seed in 0..200 {
    (night, ratings) = small_night(u64(seed))
    expect_best(night, ratings)
    if best_lineup(night, ratings) is not none { possible += 1 }
  }

  expect 60 <= possible <= 170
}

test "two parties of eight give the widest gap there can be" {
  night = Night {
    roles: [Role { name: "any", seats: 8 }],
    friends: List.filled_by(16, id => Friend { name: "{id}", party: id % 2 }),
  }

  ratings: Ratings = List.filled_by(16, id => [100 * (id % 2)])
  expect judge(night, ratings, best_lineup(night, ratings) else []) == (800, 0, false)
}

test "last night's teams are broken up, but only if that costs nothing" {
  last_sides: [Side; 4] = [:red, :red, :blue, :blue]
  night = Night {
    roles: [Role { name: "any", seats: 2 }],
    friends: List.filled_by(4, id => Friend { name: "{id}", party: id, last_side: last_sides[id] }),
  }

  tied: Ratings = [[60], [40], [60], [40]]
  expect judge(night, tied, best_lineup(night, tied) else []) == (0, 0, false)
  untied: Ratings = [[61], [39], [60], [40]]
  expect judge(night, untied, best_lineup(night, untied) else []) == (0, 2, true)
}

test "with one on a side, the search agrees with trying every lineup after any match" {
  (red, blue) = (each(0..4), each(0..4))
  var night = Night {
    roles: [Role { name: "any", seats: 1 }],
    friends: List.filled_by(4, id => Friend { name: "{id}", party: id }),
  }

  night.friends[red].last_side = :red
  night.friends[blue].last_side = :blue
  expect_best(
    night,
    each([[10], [20], [30], [40]], [[10], [10], [50], [50]], [[10], [11], [50], [90]]),
  )
}
