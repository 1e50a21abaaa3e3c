// Measures a lineup's rating gap, and how much it repeats last night.
import ./lineup { Place, has_known_roles }
import ./night { Night, Side, max_friends, max_rating, opposite }

pub type Rating = Int where 0 <= it <= max_rating

// A row for each friend, with their rating in each role.
pub type Ratings = List<List<Rating>>

pub spec fn rates_everyone(night: Night, ratings: Ratings) -> Bool {
  ratings.size == night.friends.size and every row in ratings { row.size == night.roles.size }
}

// Every report gives the gap and the repeats. A Cost only decides between lineups when there's no
// season, likes or --close-enough, and otherwise fairness.Rank does.
//
// Less is better, and the fields are compared in this order. A side of one has no pairs to repeat,
// so a rematch has to count by itself.
pub data Cost { gap: Int, repeats: Int, is_rematch: Bool }
pub Cost is Ordered

pub fn cost(night: Night, ratings: Ratings, places: [Place]) -> Cost {
  require places.size == night.friends.size
  proved require rates_everyone(night, ratings) and has_known_roles(night, places)
  claim never panics
  claim result.gap == gap(ratings, places)
  claim result.repeats == repeats(night, places)

  Cost {
    gap: (strength(ratings, places, :red) - strength(ratings, places, :blue)).abs(),
    repeats: count_repeats(night, places),
    is_rematch: is_rematch(night, places),
  }
}

// The difference between the sides' total ratings.
pub spec fn gap(ratings: Ratings, places: [Place]) -> Int {
  (total(ratings, places, :red) - total(ratings, places, :blue)).abs()
}

pub spec fn total(ratings: Ratings, places: [Place], side: Side) -> Int {
  range_list(0, places.size).sum(id => share(ratings, places, id, side))
}

// What one friend adds to a side: their rating in the role that they play for it.
pub spec fn share(ratings: Ratings, places: [Place], id: Int, side: Side) -> Int {
  some(:plays(own_side, role)) = places.get(id) else return 0
  row = ratings.get(id) else return 0
  if own_side == side { row.get(role) else 0 } else { 0 }
}

pub fn strength(ratings: Ratings, places: [Place], side: Side) -> Int {
  require places.size <= max_friends
  claim result == total(ratings, places, side)

  var sum = 0
  for id, place in places {
    if place is :plays(own_side, role) and own_side == side { sum += ratings[id][role] }
  }

  sum
}

// Tonight's friends are in just the teams that they were in last night, whichever color each has.
pub fn is_rematch(night: Night, places: [Place]) -> Bool {
  sides = places.map(place => place.side())
  sides == night.friends.map(friend => friend.last_side)
    or sides == night.friends.map(friend => opposite(friend.last_side))
}

// The number of pairs of friends who were teammates last night, and are again.
pub spec fn repeats(night: Night, places: [Place]) -> Int {
  range_list(0, places.size).sum(id => old_teammates(night, places, id))
}

// Counts only those who are listed earlier, so that each pair counts once.
pub spec fn old_teammates(night: Night, places: [Place], id: Int) -> Int {
  range_list(0, id).count(other => are_teammates_again(night, places, id, other))
}

pub spec fn are_teammates_again(night: Night, places: [Place], a: Int, b: Int) -> Bool {
  both_nights(night, places, a) is not none
    and both_nights(night, places, a) == both_nights(night, places, b)
}

// A friend's sides last night and tonight, if they play on both nights.
pub spec fn both_nights(night: Night, places: [Place], id: Int) -> (Side, Side)? {
  friend = try night.friends.get(id)
  place = try places.get(id)
  (try friend.last_side, try place.side())
}

// A rematch repeats every pair that there is to repeat.
pub proof fn rematch_repeats_most(night: Night, places: [Place], rival: [Place]) {
  require is_rematch(night, places), rival.size == places.size
  claim repeats(night, rival) <= repeats(night, places)
}

pub fn count_repeats(night: Night, places: [Place]) -> Int {
  require places.size == night.friends.size
  claim result == repeats(night, places)

  var pairs = 0
  for id, friend in night.friends {
    spec before = pairs
    for other in 0..id {
      invariant pairs
        == before + range_list(0, other).count(each => are_teammates_again(night, places, id, each))

      if are_teammates(friend.last_side, night.friends[other].last_side)
          and are_teammates(places[id].side(), places[other].side()) {
        pairs += 1
      }
    }
  }

  pairs
}

fn are_teammates(first: Side?, second: Side?) -> Bool { first is not none and first == second }
