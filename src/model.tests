// A plain model of small nights, for the tests of both searches.
import random
import ./balance { Rating, Ratings }
import ./lineup { Place }
import ./night { Friend, Night, Role, RoleId, Side }

// The model is written from the spec's words, and calls nothing of the search's or the rules'. It
// hands out the seats in every possible way.
pub data Seat { side: Side, role: RoleId }

pub fn all_seats(night: Night) -> List<Seat> {
  var seats = List<Seat>()
  for side in Side.all {
    for role, each in night.roles { seats.grow_by(each.seats, Seat { side, role }) }
  }

  seats
}

pub fn each_lineup(night: Night, seats: [Seat], edit places: List<Place>, visit: fn([Place])) {
  seat = seats.first() else return visit(places)
  for id, friend in night.friends {
    if places[id] != :sits_out or friend.refused.has(seat.role) { continue }
    places[id] = :plays(seat.side, seat.role)
    each_lineup(night, seats[1..], edit places, visit)
    places[id] = :sits_out
  }
}

fn side_in(place: Place) -> Side? {
  if place is :plays(side, _) { side } else { none }
}

// Returns the gap, the repeated pairs and whether it's a rematch, or none if it parts a party.
pub fn judge(night: Night, ratings: Ratings, places: [Place]) -> (Int, Int, Bool)? {
  var lead = 0, pairs = 0, is_same_match = true
  for a, friend in night.friends {
    if (friend.last_side == none) != (places[a] == :sits_out) { is_same_match = false }
    if places[a] is :plays(side, role) {
      lead += if side == :red { ratings[a][role] } else { -ratings[a][role] }
    }

    for b in 0..a {
      is_same_place = side_in(places[a]) == side_in(places[b])
      if friend.party == night.friends[b].party and not is_same_place { return none }
      were_teammates = friend.last_side != none and friend.last_side == night.friends[b].last_side
      if were_teammates and is_same_place and places[a] != :sits_out { pairs += 1 }
      if is_same_place != (friend.last_side == night.friends[b].last_side) { is_same_match = false }
    }
  }

  (lead.abs(), pairs, is_same_match)
}

const games: List<List<Int>> = [[1], [2], [1, 1], [3], [2, 1], [1, 1, 1]]

// A night of up to seven friends, who are sometimes too few. Coarse ratings make ties common.
pub fn small_night(seed: u64) -> (Night, Ratings) {
  var rng = random.new(seed)
  roles = games[rng.below(games.size)].map(seats => Role { name: "role", seats })
  size = min(2 * roles.sum(role => role.seats) - 1 + rng.below(5), 7)
  step = [1, 25, 100][rng.below(3)]
  var friends = List<Friend>(), ratings = Ratings()
  for id in 0..size {
    var friend = Friend {
      name: "{id}",
      party: if rng.below(4) == 0 { rng.below(size) } else { id },
    }

    friend.last_side = [none, some(Side.red), some(Side.blue)][rng.below(3)]
    var row = List<Rating>()
    for role in 0..roles.size {
      row.push(step * rng.below(100 / step + 1))
      if rng.below(5) == 0 { friend.refused.push(role) }
    }

    friends.push(friend)
    ratings.push(row)
  }

  (Night { roles, friends }, ratings)
}
