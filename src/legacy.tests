import random
import ./night { Friend, Role, Side }
import ./samples { night_from, ratings_from }

const five = Night {
  roles: [Role { name: "tank", seats: 1 }, Role { name: "healer", seats: 1 }],
  friends: [
    Friend { name: "Ann", party: 0 },
    Friend { name: "Bo", party: 1, refused: [1] },
    Friend { name: "Cy", party: 2 },
    Friend { name: "Di", party: 3 },
    Friend { name: "Zoë", party: 4 },
  ],
}

const five_rated: Ratings = [[90, 10], [20, 99], [30, 80], [40, 70], [60, 5]]

test "the real script's ratings come back in the night's order" {
  past = [
    Score { name: "Zoë", role: "healer", score: 9000.0 },
    Score { name: "Ann", role: "healer", score: 100.0 },
    Score { name: "Bo", role: "a role of another game", score: 1.0 },
  ]

  expect ratings(five, past) == [[50, 38], [50, 50], [50, 50], [50, 50], [50, 62]]
}

test "the real script's draft comes back as places, and skips a refused role" {
  expect draft(five, five_rated)
    == [:plays(:red, 0), :sits_out, :plays(:blue, 1), :plays(:red, 1), :plays(:blue, 0)]
}

test "the real script's draft skips each role that a friend refuses, and not just the first" {
  var picky = five
  picky.friends[0].refused = each([0, 1], [1, 0])
  expect draft(picky, five_rated)
    == [:sits_out, :plays(:blue, 0), :plays(:red, 1), :plays(:blue, 1), :plays(:red, 0)]
}

// The old draft as NOTES.md describes it. A tie goes to the first friend, and then the first role.
fn model_draft(night: Night, rated: Ratings) -> List<Place> {
  var places = List.filled(night.friends.size, Place.sits_out)
  for turn in 0..2 * night.side_size() {
    side: Side = if turn % 2 == 0 { :red } else { :blue }
    var best_rating = -1, pick: (Int, Place)? = none
    for id, friend in night.friends {
      for role_id, role in night.roles {
        place = Place.plays(side, role_id)
        is_open = places[id] == :sits_out and places.count(each => each == place) < role.seats
        if is_open and not friend.refused.has(role_id) and rated[id][role_id] > best_rating {
          best_rating = rated[id][role_id]
          pick = (id, place)
        }
      }
    }

    if pick is some((id, place)) { places[id] = place }
  }

  places
}

test "the real script drafts as a plain model does" (seed: u64) {
  var rng = random.new(seed)
  night = night_from(edit rng)
  rated = ratings_from(edit rng, night)
  expect draft(night, rated) == model_draft(night, rated)
}

// A rating as README.md describes it. Counting in parts of `whole` keeps percentiles exact.
fn model_rating(past: [Score], name: Str, role: Str) -> Int? {
  rivals = past.filter(row => row.role == role)
  if rivals.is_empty() { return 50 }

  whole = 2 * rivals.size
  games = rivals.filter(row => row.name == name).map(game => {
    2 * rivals.count(row => row.score < game.score) + rivals.count(row => row.score == game.score)
  })

  (whole / 2 + games.sum()).mul_div(100, whole * (games.size + 1), :half_even)
}

test "the real script rates as a plain model does" (seed: u64) {
  var rng = random.new(seed)
  night = night_from(edit rng)
  names = night.friends.map(friend => friend.name) + ["Gone"]
  roles = night.roles.map(role => role.name) + ["a role of another game"]
  var past = List<Score>()
  for _ in 0..rng.below(200) {
    past.push(Score {
      name: names[rng.below(names.size)],
      role: roles[rng.below(roles.size)],
      score: F64(rng.below(21) - 10) / 4.0,
    })
  }

  rated = ratings(night, past)
  for id, friend in night.friends {
    for role_id, role in night.roles {
      expect rated[id][role_id] == model_rating(past, friend.name, role.name)
    }
  }
}

test "ratings that miss a friend or a role are refused" {
  OldScript.rate.answer_next(:ok(each(five_rated[..4].map(row => row), List.filled(5, [50]))))
  expect ratings(five, []) fails BadAnswer {}
}

test "a draft that misses a friend, or makes up a role, is refused" {
  OldScript.draft.answer_next(:ok(each([], List.filled(5, Place.plays(:red, 2)))))
  expect draft(five, five_rated) fails BadAnswer {}
}

test "an exception in the real script is a failure, and not a panic" {
  // With no ratings for the second role, the script raises a KeyError.
  expect draft(five, List.filled(5, [50])) fails glue.LibraryError { .. }
}
