import ./night { Friend, Role }

const ratings: Ratings = [[10, 30], [5, 70], [1, 1]]

// Ann and Bo are best at healing, but Bo would rather tank. Cy won't heal.
const three = Night {
  roles: [Role { name: "tank", seats: 1 }, Role { name: "healer", seats: 1 }],
  friends: [
    Friend { name: "Ann", party: 0, played: [0, 1] },
    Friend { name: "Bo", party: 1, played: [0, 1], liked: [0] },
    Friend { name: "Cy", party: 2, refused: [1] },
  ],
}

// Every entry of the list, as its total, its favorites and its cast, from the lowest total up.
fn listed(night: Night, rated: Ratings) -> List<(Int, Int, Cast)> {
  casting = Casting.list(night, rated)
  var found = List<(Int, Int, Cast)>()
  for total in 0..=800 {
    for team, totals in casting.teams {
      favorites = totals.favorites_at(total) else continue
      found.push((total, favorites, casting.cast(Goal { team, total, favorites })))
    }
  }

  found
}

test "each way to fill the seats is listed, and gives back its roles" {
  expect listed(three, ratings)
    == [(31, 2, [1, none, 0]), (35, 2, [1, 0, none]), (71, 1, [none, 1, 0]), (80, 0, [0, 1, none])]
}

test "of two casts with the same team and total, the one with more favorites is given back" {
  var pair = Night { ..three, friends: three.friends[..2] }
  role: RoleId = each(0, 1)
  pair.friends[0].liked = [role]
  pair.friends[1].liked = [1 - role]
  expect listed(pair, [[50, 50], [50, 50]]) == [(100, 2, [role, 1 - role])]
}

test "a role with several seats takes as many friends" {
  tanks = Night {
    roles: [Role { name: "tank", seats: 2 }],
    friends: List.filled_by(3, id => Friend { name: "{id}", party: id }),
  }

  expect listed(tanks, [[1], [2], [4]])
    == [(3, 2, [0, 0, none]), (5, 2, [0, none, 0]), (6, 2, [none, 0, 0])]
}
