import ./night { Friend, Role }

const duos = Night {
  roles: [Role { name: "any", seats: 2 }],
  friends: List.filled_by(4, id => Friend { name: "{id}", party: id }),
}

const ratings: Ratings = [[90], [60], [50], [20]]

const alternating: List<Place> = [
  :plays(:red, 0),
  :plays(:blue, 0),
  :plays(:red, 0),
  :plays(:blue, 0),
]

test "the search beats taking turns" {
  outcome = decide(duos, ratings, alternating)
  expect outcome.cost.gap == 0 and outcome.old_cost.gap == 60 and outcome.old_fault is none
}

test "an old draft that parts friends may have the narrower gap" {
  var together = duos
  together.friends[1].party = 0
  outcome = decide(together, ratings, alternating)
  expect outcome.cost.gap == 80 and outcome.old_cost.gap == 60
  expect outcome.old_fault == :parted(0, 1)
}

test "a night with no lineup says why" {
  var short = duos, unwilling = duos, clique = duos
  short.roles[0].seats = 3
  expect decide(short, ratings, alternating) fails NoLineup.too_few_friends(6, 4)

  unwilling.friends[2].refused = [0]
  expect decide(unwilling, ratings, alternating) fails NoLineup.too_few_willing("any", 4, 3)

  for id in 0..3 { clique.friends[id].party = 0 }
  expect decide(clique, ratings, alternating) fails NoLineup.wishes_conflict
}
