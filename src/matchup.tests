import random
import ./model { all_seats, each_lineup, judge, small_night }
import ./night { Friend, Role, Side }

type ModelRank = (Int, Bool, Int, Int, Int, Int)

// How README.md says that lineups are compared: by the gap unless it's close enough, a rematch,
// streaks, favorites, repeated pairs and the gap again. Less is better. It's none if a party is
// parted.
fn model_rank(night: Night, ratings: Ratings, leeway: Int, places: [Place]) -> ModelRank? {
  (gap, pairs, is_same_match) = try judge(night, ratings, places)
  var streaks = 0, pleased = 0
  for id, friend in night.friends {
    :plays(_, role) = places[id] else {
      streaks += friend.streak
      continue
    }

    known = friend.played.filter(each => not friend.refused.has(each))
    top = known.map(each => ratings[id][each]).max()
    is_best = known == [] or known.has(role) and ratings[id][role] == top
    pleased += Int(if friend.liked == [] { is_best } else { friend.liked.has(role) })
  }

  (if gap <= leeway { 0 } else { gap }, is_same_match, -streaks, -pleased, pairs, gap)
}

fn expect_fairest(night: Night, ratings: Ratings, leeway: Leeway) {
  found = fairest_lineup(night, ratings, leeway)
  var places = List.filled(night.friends.size, Place.sits_out)
  var best: ModelRank? = none, is_listed = false
  each_lineup(night, all_seats(night), edit places, lineup => {
    rank = model_rank(night, ratings, leeway, lineup) else return
    if best is none or best is some(least) and rank < least { best = rank }
    if found is some(chosen) and chosen == lineup { is_listed = true }
  })

  expect is_listed == (best is not none)
  chosen = found else return
  expect model_rank(night, ratings, leeway, chosen) == best
  expect chosen.first_where(place => place != :sits_out) is some(:plays(:red, _))
}

fn small_season_night(seed: u64) -> (Night, Ratings) {
  (plain, ratings) = small_night(seed)
  var night = plain, rng = random.new(~seed)
  longest = [1, 3, 1000][rng.below(3)]
  for edit friend in night.friends {
    friend.streak = rng.below(longest)
    for role in 0..plain.roles.size {
      if rng.below(3) == 0 and not friend.refused.has(role) { friend.liked.push(role) }
      if rng.below(3) > 0 { friend.played.push(role) }
    }
  }

  (night, ratings)
}

test "the fairest lineup agrees with trying every lineup" (seed: u64, leeway: Leeway) {
  (night, ratings) = small_season_night(seed)
  expect_fairest(night, ratings, 0)
  expect_fairest(night, ratings, leeway)
}

test "it agrees on a fixed mix of possible and impossible nights" {
  for seed in 0..200 {
    (night, ratings) = small_season_night(u64(seed))
    expect_fairest(night, ratings, 0)
    expect_fairest(night, ratings, [1, 10, 24, 25, 50, 100, 800][seed % 7])
  }
}

test "the longest streak only keeps playing to avoid a wider gap or a rematch" {
  last_sides: [Side?; 3] = [:red, :blue, none]
  var night = Night {
    roles: [Role { name: "any", seats: 1 }],
    friends: List.filled_by(3, id => Friend { name: "{id}", party: id, streak: id }),
  }

  first_two: List<Place> = [:plays(:red, 0), :plays(:blue, 0), :sits_out]
  outer_two: List<Place> = [:plays(:red, 0), :sits_out, :plays(:blue, 0)]
  expect fairest_lineup(night, [[50], [50], [50]], 0) == first_two
  expect fairest_lineup(night, [[50], [51], [50]], 0) == outer_two
  expect fairest_lineup(night, [[50], [51], [50]], 1) == first_two

  for id, edit friend in night.friends { friend.last_side = last_sides[id] }
  expect fairest_lineup(night, [[50], [50], [50]], 0) == outer_two
  expect fairest_lineup(night, [[50], [50], [51]], 0) == first_two
  expect fairest_lineup(night, [[50], [50], [51]], 1) == outer_two
}
