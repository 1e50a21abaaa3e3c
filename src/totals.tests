// The totals of one player, who could have any of these ratings, in a favorite role or not.
fn one_of(options: [(Rating, Bool)]) -> Totals {
  var totals = Totals.empty()
  for (rating, is_favorite) in options {
    totals.add_joined(Totals.of_nobody(), rating, is_favorite)
  }

  totals
}

test "each total keeps the most favorites that make it" (
  first: List<(Rating, Bool)>,
  second: List<(Rating, Bool)>,
) {
  smaller = one_of(first)
  var totals = Totals.empty(), expected = Map<Int, Int>()
  for (b, likes_b) in second {
    totals.add_joined(smaller, b, likes_b)
    for (a, likes_a) in first {
      edit most = expected.get_or_insert(a + b, 0)
      most = max(most, Int(likes_a) + Int(likes_b))
    }
  }

  for total in -1..=max_total + 1 { expect totals.favorites_at(total) == expected.get(total) }
}

fn closest_meeting(red: Totals, blue: Totals) -> Meeting? { Replies.of(red, 0).best_meeting(blue) }

test "the closest meeting is as close as any, and then has the most favorites" (
  red: List<(Rating, Bool)>,
  blue: List<(Rating, Bool)>,
) {
  all = red.flat_map(((a, x)) => blue.map(((b, y)) => ((a - b).abs(), -Int(x) - Int(y))))
  expect closest_meeting(one_of(red), one_of(blue)).map(best => (best.gap(), -best.favorites()))
    == all.min()
}

test "a tie on either side of a total goes to the favorite" {
  is_lower = each(true, false)
  expect closest_meeting(one_of([(50, false)]), one_of([(40, is_lower), (60, not is_lower)]))
    == Meeting {
      red: Entry { total: 50, favorites: 0 },
      blue: Entry { total: if is_lower { 40 } else { 60 }, favorites: 1 },
    }
}

test "eight players can make the largest total" {
  var totals = Totals.of_nobody()
  for _ in 0..8 {
    var larger = Totals.empty()
    larger.add_joined(totals, 100, true)
    totals = larger
  }

  expect closest_meeting(totals, Totals.of_nobody())
    == Meeting { red: Entry { total: 800, favorites: 8 }, blue: Entry { total: 0, favorites: 0 } }
}

test "the best meeting is as even as any, then has the most favorites, and then is closest" (
  red: List<(Rating, Bool)>,
  blue: List<(Rating, Bool)>,
  leeway: Rating,
) {
  all = red.flat_map(((a, x)) => blue.map(((b, y)) => ((a - b).abs(), Int(x) + Int(y))))
  even = all.filter(((gap, _)) => gap <= leeway)
  expected = even.min_by(((gap, pleased)) => (-pleased, gap))
    else all.min_by(((gap, pleased)) => (gap, -pleased))
  found = Replies.of(one_of(red), leeway).best_meeting(one_of(blue))
  expect found.map(best => (best.gap(), best.favorites())) == expected
}

test "a favorite on either side of a total is reached with just enough leeway" {
  far = each(40, 60)
  red = one_of([(49, false), (far, true), (51, false)])
  expect Replies.of(red, 10).best_meeting(one_of([(50, false)]))?.red.total == far
  expect Replies.of(red, 9).best_meeting(one_of([(50, false)]))?.red.total == 49
}
