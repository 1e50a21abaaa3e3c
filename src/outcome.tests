import ./night { Friend, Role }

const duos = Night {
  roles: [Role { name: "any", seats: 2 }],
  friends: List.filled_by(4, id => Friend { name: "{id}", party: id }),
}

const ratings: Ratings = [[90], [60], [50], [20]]

const alternating: List<Place> = [
  :plays(:red, 0),
  :plays(:blue, 0),
  :plays(:red, 0),
  :plays(:blue, 0),
]

test "the search beats taking turns" {
  outcome = decide(duos, ratings, alternating)
  expect outcome.cost.gap == 0 and outcome.old_cost.gap == 60 and outcome.old_fault is none
}

test "an old draft that parts friends may have the narrower gap" {
  var together = duos
  together.friends[1].party = 0
  outcome = decide(together, ratings, alternating)
  expect outcome.cost.gap == 80 and outcome.old_cost.gap == 60
  expect outcome.old_fault == :parted(0, 1)
}

test "a night with no lineup says why" {
  var short = duos, unwilling = duos, clique = duos
  short.roles[0].seats = 3
  expect decide(short, ratings, alternating) fails NoLineup.too_few_friends(6, 4)

  unwilling.friends[2].refused = [0]
  expect decide(unwilling, ratings, alternating) fails NoLineup.too_few_willing("any", 4, 3)

  for id in 0..3 { clique.friends[id].party = 0 }
  expect decide(clique, ratings, alternating) fails NoLineup.parties_too_large(
    [Party { id: 0, names: ["0", "1", "2"] }],
    2,
    0,
  )
}

test "too few friends, or too few for a role, is said before a party that's too large" {
  var clique = duos
  for edit friend in clique.friends { friend.party = 0 }
  clique.friends[2].refused = [0]
  expect decide(clique, ratings, alternating) fails NoLineup.too_few_willing("any", 4, 3)

  clique.roles[0].seats = 3
  expect decide(clique, ratings, alternating) fails NoLineup.too_few_friends(6, 4)
}

test "parties that each fit on a side aren't called too large" {
  pairs = Night {
    roles: [Role { name: "any", seats: 3 }],
    friends: List.filled_by(6, id => Friend { name: "{id}", party: id / 2 }),
  }

  expect decide(
    pairs,
    List.filled(6, [50]),
    List.filled(6, Place.sits_out),
  ) fails NoLineup.wishes_conflict
}

// Last night's teams have a gap of 0, and the only others have gaps of 60 and 80.
fn after_level_night(close_enough: Leeway) -> Night {
  var night = Night { ..duos, close_enough }
  for id, edit friend in night.friends {
    friend.last_side = if id is 0 | 3 { :red } else { :blue }
  }

  night
}

test "a gap that's close enough is still no wider than a legal old draft's" {
  level: List<Place> = [:plays(:red, 0), :plays(:blue, 0), :plays(:blue, 0), :plays(:red, 0)]
  night = after_level_night(each(60, 800))
  expect decide(night, ratings, alternating).cost == Cost { gap: 60, repeats: 0, is_rematch: false }
  expect decide(night, ratings, level).cost == Cost { gap: 0, repeats: 2, is_rematch: true }
}

test "an old draft that isn't legal doesn't narrow what's close enough" {
  nobody = List.filled(4, Place.sits_out)
  outcome = decide(after_level_night(60), ratings, nobody)
  expect outcome.cost.gap == 60 and outcome.old_cost.gap == 0
  expect decide(after_level_night(59), ratings, nobody).cost.gap == 0
}
