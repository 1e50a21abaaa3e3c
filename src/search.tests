import ./model { all_seats, each_lineup, judge, small_night }
import ./night { Friend, Role, Side }

fn expect_best(night: Night, ratings: Ratings) {
  found = least_cost_lineup(night, ratings)
  var places = List.filled(night.friends.size, Place.sits_out)
  var best: (Int, Int, Bool)? = none, is_listed = false
  each_lineup(night, all_seats(night), edit places, lineup => {
    cost = judge(night, ratings, lineup) else return
    if best is none or best is some(least) and cost < least { best = cost }
    if found is some(chosen) and chosen == lineup { is_listed = true }
  })

  expect is_listed == (best is not none)
  expect found.map(chosen => judge(night, ratings, chosen) else (-1, -1, false)) == best
}

test "the search agrees with trying every lineup" (seed: u64) {
  (night, ratings) = small_night(seed)
  expect_best(night, ratings)
}

test "small nights are a mix of possible and impossible ones" {
  var possible = 0
  for seed in 0..200 {
    (night, ratings) = small_night(u64(seed))
    expect_best(night, ratings)
    if least_cost_lineup(night, ratings) is not none { possible += 1 }
  }

  expect 60 <= possible <= 170
}

test "two parties of eight give the widest gap there can be" {
  night = Night {
    roles: [Role { name: "any", seats: 8 }],
    friends: List.filled_by(16, id => Friend { name: "{id}", party: id % 2 }),
  }

  ratings: Ratings = List.filled_by(16, id => [100 * (id % 2)])
  expect judge(night, ratings, least_cost_lineup(night, ratings) else []) == (800, 0, false)
}

test "last night's teams are broken up, but only if that costs nothing" {
  last_sides: [Side; 4] = [:red, :red, :blue, :blue]
  night = Night {
    roles: [Role { name: "any", seats: 2 }],
    friends: List.filled_by(4, id => Friend { name: "{id}", party: id, last_side: last_sides[id] }),
  }

  tied: Ratings = [[60], [40], [60], [40]]
  expect judge(night, tied, least_cost_lineup(night, tied) else []) == (0, 0, false)
  untied: Ratings = [[61], [39], [60], [40]]
  expect judge(night, untied, least_cost_lineup(night, untied) else []) == (0, 2, true)
}

test "with one on a side, the search agrees with trying every lineup after any match" {
  (red, blue) = (each(0..4), each(0..4))
  var night = Night {
    roles: [Role { name: "any", seats: 1 }],
    friends: List.filled_by(4, id => Friend { name: "{id}", party: id }),
  }

  night.friends[red].last_side = :red
  night.friends[blue].last_side = :blue
  expect_best(
    night,
    each([[10], [20], [30], [40]], [[10], [10], [50], [50]], [[10], [11], [50], [90]]),
  )
}
