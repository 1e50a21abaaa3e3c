// How lineups are compared when there's a season, a favorite role or a gap that's close enough:
// even sides still come first, and then turns on the bench and roles that friends like. Every gap
// up to a leeway counts as equally even.
import ./balance { Ratings, gap, is_rematch, rates_everyone, repeats }
import ./lineup { Place, has_known_roles }
import ./night { Friend, FriendId, Night, RoleId }

// Less is better, and the fields are compared in this order, so two of them are negated.
pub data Rank {
  excess: Int,  // How far the gap goes beyond the leeway.
  is_rematch: Bool,
  minus_streaks: Int,
  minus_favorites: Int,
  repeats: Int,
  gap: Int,
}

pub Rank is Ordered

// The lineup is at least as good as the rival, by the first rule that tells them apart.
pub spec fn is_as_fair(
  night: Night,
  ratings: Ratings,
  leeway: Int,
  places: [Place],
  rival: [Place],
) -> Bool {
  are_both_even = gap(ratings, places) <= leeway and gap(ratings, rival) <= leeway
  if not are_both_even and gap(ratings, places) != gap(ratings, rival) {
    gap(ratings, places) < gap(ratings, rival)
  } else if is_rematch(night, places) != is_rematch(night, rival) {
    is_rematch(night, rival)
  } else if benched_streaks(night, places) != benched_streaks(night, rival) {
    benched_streaks(night, places) > benched_streaks(night, rival)
  } else if favorites(night, ratings, places) != favorites(night, ratings, rival) {
    favorites(night, ratings, places) > favorites(night, ratings, rival)
  } else if repeats(night, places) != repeats(night, rival) {
    repeats(night, places) < repeats(night, rival)
  } else {
    gap(ratings, places) <= gap(ratings, rival)
  }
}

// The sum of the streaks of those who sit out.
pub spec fn benched_streaks(night: Night, places: [Place]) -> Int {
  range_list(0, places.size).sum(id => benched_streak(night, places, id))
}

pub spec fn benched_streak(night: Night, places: [Place], id: Int) -> Int {
  if places.get(id) == :sits_out { night.friends.get(id)?.streak else 0 } else { 0 }
}

pub fn add_benched_streaks(night: Night, places: [Place]) -> Int {
  require places.size == night.friends.size
  claim result == benched_streaks(night, places)
  claim result >= 0

  var sum = 0
  for id, place in places {
    if place == :sits_out { sum += night.friends[id].streak }
  }

  sum
}

// A friend who lists no favorites likes the roles that they're best at, of those that they've
// played and will play. If there are none of those, they like any role that they'll play.
pub spec fn likes(night: Night, ratings: Ratings, id: Int, role: Int) -> Bool {
  (some(friend), some(row)) = (night.friends.get(id), ratings.get(id)) else return false
  if not friend.liked.is_empty() { return friend.liked.any(each => each == role) }
  rating = row.get(role) else return false
  if not any other in 0..row.size { has_played_and_accepts(friend, other) } {
    return friend.refused.all(each => each != role)
  }

  has_played_and_accepts(friend, role) and every other, other_rating in row {
    other_rating <= rating or not has_played_and_accepts(friend, other)
  }
}

spec fn has_played_and_accepts(friend: Friend, role: Int) -> Bool {
  friend.played.any(each => each == role) and friend.refused.all(each => each != role)
}

pub fn is_favorite(night: Night, ratings: Ratings, id: FriendId, role: RoleId) -> Bool {
  proved require rates_everyone(night, ratings)
  proved require id < night.friends.size and role < night.roles.size
  claim result == likes(night, ratings, id, role)

  // A role that I've neither played nor listed is never my favorite, unless I've played none that I
  // accept.
  spec me = night.friends[id]
  claim if result and not me.played.has(role) and not me.liked.has(role) {
    every other in 0..night.roles.size { not me.played.has(other) or me.refused.has(other) }
  }

  friend = night.friends[id]
  if not friend.liked.is_empty() { return friend.liked.has(role) }
  for other, rating in ratings[id] {
    if not friend.played.has(RoleId(other)) or friend.refused.has(RoleId(other)) { continue }
    if not friend.played.has(role) or rating > ratings[id][role] { return false }
  }

  not friend.refused.has(role)
}

// The number of players who have a favorite role.
pub spec fn favorites(night: Night, ratings: Ratings, places: [Place]) -> Int {
  range_list(0, places.size).count(id => plays_favorite(night, ratings, places, id))
}

pub spec fn plays_favorite(night: Night, ratings: Ratings, places: [Place], id: Int) -> Bool {
  places.get(id) is some(:plays(_, role)) and likes(night, ratings, id, role)
}

pub fn count_favorites(night: Night, ratings: Ratings, places: [Place]) -> Int {
  proved require rates_everyone(night, ratings) and has_known_roles(night, places)
  claim result == favorites(night, ratings, places)

  var count = 0
  for id, place in places {
    if place is :plays(_, role) and is_favorite(night, ratings, id, role) { count += 1 }
  }

  count
}
