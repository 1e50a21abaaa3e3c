import ./night { Friend, Role }

fn night_after(last_sides: [Side?]) -> Night {
  Night {
    roles: [Role { name: "tank", seats: 1 }, Role { name: "healer", seats: 1 }],
    friends: List.filled_by(last_sides.size, id => Friend {
      name: "{id}",
      party: id,
      last_side: last_sides[id],
    }),
  }
}

const ratings: Ratings = [[10, 1], [2, 20], [70, 3], [4, 80], [100, 100], [100, 100]]

const places: List<Place> = [
  :plays(:red, 0),
  :plays(:red, 1),
  :plays(:blue, 0),
  :plays(:blue, 1),
  :sits_out,
  :sits_out,
]

fn repeats_after(last_sides: [Side?]) -> Int {
  cost(night_after(last_sides), ratings, places).repeats
}

test "the gap counts each player in the role that they play, and nobody who sits out" {
  expect strength(ratings, places, :red) == 30 and strength(ratings, places, :blue) == 150
  expect cost(night_after([none; 6]), ratings, places)
    == Cost { gap: 120, repeats: 0, is_rematch: false }
}

test "the same teams are a repeat, whichever color they have" {
  expect repeats_after([:red, :red, :blue, :blue, none, none]) == 2
  expect repeats_after([:blue, :blue, :red, :red, none, none]) == 2
  expect repeats_after([:red, :blue, :red, :blue, none, none]) == 0
}

test "sitting out together, on either night, isn't being teammates" {
  expect repeats_after([none, none, :red, :blue, :red, :red]) == 0
}

test "a rematch has both of last night's teams, in either color" {
  expect is_rematch(night_after([:red, :red, :blue, :blue, none, none]), places)
  expect is_rematch(night_after([:blue, :blue, :red, :red, none, none]), places)
  expect not is_rematch(night_after([:red, :red, :blue, none, :blue, none]), places)
  expect not is_rematch(night_after([:red, :blue, :red, :blue, none, none]), places)
  expect not is_rematch(night_after([none; 6]), places)
}

test "repeats and rematches only break a tie" {
  fresh = Cost { gap: 1, repeats: 0, is_rematch: false }
  expect Cost { gap: 0, repeats: 56, is_rematch: true } < fresh
  expect fresh < Cost { ..fresh, repeats: 1 } and fresh < Cost { ..fresh, is_rematch: true }
}
