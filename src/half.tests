import ./night { Friend, Role }

const ratings: Ratings = [[10, 30], [5, 70], [1, 1], [1, 1]]

fn four(ann: Friend) -> Night {
  Night {
    roles: [Role { name: "tank", seats: 1 }, Role { name: "healer", seats: 1 }],
    friends: [
      ann,
      Friend { name: "Bo", party: 1 },
      Friend { name: "Cy", party: 2 },
      Friend { name: "Di", party: 3 },
    ],
  }
}

// Every partial lineup of Ann and Bo, as its lead and their places, from the lowest lead up.
fn listed(night: Night) -> List<(Int, List<Place>)> {
  half = Half.list(night, ratings, Room.of(night) else panic("four are enough"), [0, 1])
  var found = List<(Int, List<Place>)>()
  for lead in -200..=200 {
    for shape, leads in half.partials {
      if not leads.has(lead) { continue }
      var places = List.filled(2, Place.sits_out)
      half.fill_in(edit places, shape, lead)
      found.push((lead, places))
    }
  }

  found
}

test "two friends take any two of four seats" {
  expect listed(four(Friend { name: "Ann", party: 0 })).map(each => each.0)
    == [-80, -60, -40, -35, -25, -5, 5, 25, 35, 40, 60, 80]
}

test "a refused role isn't listed" {
  expect listed(four(Friend { name: "Ann", party: 0, refused: [1] })).map(each => each.0)
    == [-80, -60, -5, 5, 60, 80]
}

test "a party is only listed on one side, and each lead gives back its places" {
  expect listed(four(Friend { name: "Ann", party: 1 })) == [
    (-80, [:plays(:blue, 0), :plays(:blue, 1)]),
    (-35, [:plays(:blue, 1), :plays(:blue, 0)]),
    (35, [:plays(:red, 1), :plays(:red, 0)]),
    (80, [:plays(:red, 0), :plays(:red, 1)]),
  ]
}
