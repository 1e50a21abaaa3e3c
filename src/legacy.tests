import ./night { Friend, Role }

const five = Night {
  roles: [Role { name: "tank", seats: 1 }, Role { name: "healer", seats: 1 }],
  friends: [
    Friend { name: "Ann", party: 0 },
    Friend { name: "Bo", party: 1, refused: [1] },
    Friend { name: "Cy", party: 2 },
    Friend { name: "Di", party: 3 },
    Friend { name: "Zoë", party: 4 },
  ],
}

const five_rated: Ratings = [[90, 10], [20, 99], [30, 80], [40, 70], [60, 5]]

test "the real script's ratings come back in the night's order" {
  past = [
    Score { name: "Zoë", role: "healer", score: 9000.0 },
    Score { name: "Ann", role: "healer", score: 100.0 },
    Score { name: "Bo", role: "a role of another game", score: 1.0 },
  ]

  expect ratings(five, past) == [[50, 38], [50, 50], [50, 50], [50, 50], [50, 62]]
}

test "the real script's draft comes back as places, and skips a refused role" {
  expect draft(five, five_rated)
    == [:plays(:red, 0), :sits_out, :plays(:blue, 1), :plays(:red, 1), :plays(:blue, 0)]
}

test "ratings that miss a friend or a role are refused" {
  OldScript.rate.answer_next(:ok(each(five_rated[..4].map(row => row), List.filled(5, [50]))))
  expect ratings(five, []) fails BadAnswer {}
}

test "a draft that misses a friend, or makes up a role, is refused" {
  OldScript.draft.answer_next(:ok(each([], List.filled(5, Place.plays(:red, 2)))))
  expect draft(five, five_rated) fails BadAnswer {}
}
