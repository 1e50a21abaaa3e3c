// The total ratings that one team can have, depending on who plays what. For each total, it keeps
// just the most players who can have a favorite role.
import ./balance { Rating, max_rating }
import ./night { max_side_size }

pub const max_total = max_side_size * max_rating
pub type Total = Int where 0 <= it <= max_total

pub type Totals { most: [u8?; max_total + 1] }

pub fn Totals.empty() -> Totals {
  claim every total: Int { result.favorites_at(total) is none }

  Totals { most: [none; max_total + 1] }
}

// What a team has before anyone is on it.
pub fn Totals.of_nobody() -> Totals {
  claim every total: Int {
    result.favorites_at(total) == if total == 0 { some(0) } else { none }
  }

  var totals = Totals.empty()
  totals.most[0] = 0
  totals
}

// Returns none if the team can't have this total.
pub fn Totals.favorites_at(self, total: Int) -> Int? {
  if 0 <= total <= max_total and @most[total] is some(count) { Int(count) } else { none }
}

// The team can have this total, with at least this many in a favorite role.
pub spec fn Totals.reaches(self, total: Int, favorites: Int) -> Bool {
  0 <= total <= max_total and @favorites_at(total) is some(most) and favorites <= most
}

// No entry is more than this many players could make, so there's room to add another's.
pub spec fn Totals.is_within(self, players: Int) -> Bool {
  every total: Total {
    if @favorites_at(total) is some(most) { total <= players * max_rating and most <= players }
  }
}

// Adds the totals that a smaller team has once one more player joins it.
pub fn Totals.add_joined(edit self, smaller: Totals, rating: Rating, is_favorite: Bool) {
  proved require smaller.is_within(max_side_size - 1)
  claim every players in 0..max_side_size {
    if smaller.is_within(players) and (old self).is_within(players + 1) { @is_within(players + 1) }
  }

  claim every total: Int, favorites: Int {
    @reaches(total, favorites)
      == ((old self).reaches(total, favorites)
        or smaller.reaches(total - rating, favorites - Int(is_favorite)))
  }

  for total in 0..max_total + 1 - rating {
    count = smaller.most[total] else continue
    joined = count + u8(is_favorite)
    if @most[total + rating] is some(most) and most >= joined { continue }
    @most[total + rating] = joined
  }
}

// One of a team's totals, and the most who can then have a favorite role.
pub data Entry { total: Total, favorites: u8 }

pub data Meeting { red: Entry, blue: Entry }

pub fn Meeting.gap(self) -> Int { (@red.total - @blue.total).abs() }
pub fn Meeting.favorites(self) -> Int { Int(@red.favorites) + @blue.favorites }

pub spec fn Meeting.is_from(self, red: Totals, blue: Totals) -> Bool {
  red.favorites_at(@red.total) == Int(@red.favorites)
    and blue.favorites_at(@blue.total) == Int(@blue.favorites)
}

// The meeting has a narrower gap than these two totals, or the same one and no fewer favorites.
pub spec fn outdoes(meeting: Meeting?, red: Totals, a: Int, blue: Totals, b: Int) -> Bool {
  (some(x), some(y)) = (red.favorites_at(a), blue.favorites_at(b)) else return true
  meeting is some(best)
    and (best.gap() < (a - b).abs() or best.gap() == (a - b).abs() and best.favorites() >= x + y)
}

spec fn is_last_before(last: Entry?, totals: Totals, end: Int) -> Bool {
  (if last is some(entry) {
    entry.total < end and totals.favorites_at(entry.total) == Int(entry.favorites)
  })
    and every total: Total {
      if total < end and totals.favorites_at(total) is not none {
        last is some(entry) and total <= entry.total
      }
    }
}

// Returns the two totals that are closest, and of those, two with the most favorites.
pub fn closest_meeting(red: Totals, blue: Totals) -> Meeting? {
  claim if result is some(meeting) { meeting.is_from(red, blue) }
  claim every a: Total, b: Total { outdoes(result, red, a, blue, b) }

  // Any two that are closest are neighbors in one rising sweep.
  var best: Meeting? = none, last_red: Entry? = none, last_blue: Entry? = none
  for total in 0..max_total + 1 {
    invariant is_last_before(last_red, red, total) and is_last_before(last_blue, blue, total)
    invariant every a: Total, b: Total {
      if a < total and b < total { outdoes(best, red, a, blue, b) }
    }

    if red.most[total] is none and blue.most[total] is none { continue }
    if red.most[total] is some(favorites) { last_red = Entry { total, favorites } }
    if blue.most[total] is some(favorites) { last_blue = Entry { total, favorites } }
    (some(a), some(b)) = (last_red, last_blue) else continue
    next = Meeting { red: a, blue: b }
    if best is some(kept) and (kept.gap(), -kept.favorites()) <= (next.gap(), -next.favorites()) {
      continue
    }

    best = next
  }

  best
}

// Returns the most favorites that the two teams can have with equal totals, if they have any.
pub fn most_when_level(red: Totals, blue: Totals) -> Size? {
  claim every total: Total {
    if red.favorites_at(total) is some(a) and blue.favorites_at(total) is some(b) {
      result is some(most) and a + b <= most
    }
  }

  var most = -1
  for total in 0..max_total + 1 {
    if red.most[total] is some(a) and blue.most[total] is some(b) { most = max(most, Int(a) + b) }
  }

  Size.of(most)
}

// How far a gap goes beyond those that count as even.
pub fn excess(gap: Size, leeway: Total) -> Size { max(gap - leeway, 0) }

// How two totals of the same two teams compare with another two. Less is better.
fn Meeting.order(self, leeway: Total) -> (Int, Int, Int) {
  (excess(@gap(), leeway), -@favorites(), @gap())
}

// A red team's best reply to each total that blue could have. It's worked out once, so that each of
// the hundreds of blue teams then takes one pass, whatever the leeway.
pub type Replies { leeway: Total, to: [Entry?; max_total + 1] }

pub fn Replies.of(red: Totals, leeway: Total) -> Replies {
  var replies = Replies { leeway, to: [none; max_total + 1] }

  // Of the totals with as many favorites, the best reply is the nearest below or the nearest above.
  for favorites in red.counts() {
    var below: Entry? = none, above: Entry? = none
    for total in 0..max_total + 1 {
      if red.most[total] == favorites { below = Entry { total, favorites } }
      if below is some(entry) { replies.offer(entry, total) }
    }

    for total in reverse 0..max_total + 1 {
      if red.most[total] == favorites { above = Entry { total, favorites } }
      if above is some(entry) { replies.offer(entry, total) }
    }
  }

  replies
}

// Each number of favorites that one of the totals has.
fn Totals.counts(self) -> List<u8> {
  var counts = List<u8>()
  for most in @most {
    if most is some(count) { counts.push_unique(count) }
  }

  counts
}

// Blue's favorites add the same to either reply, so they're left out.
fn Replies.offer(edit self, entry: Entry, total: Total) {
  blue = Entry { total, favorites: 0 }
  if @to[total] is some(kept)
      and Meeting { red: kept, blue }.order(@leeway)
        <= Meeting { red: entry, blue }.order(@leeway) {
    return
  }

  @to[total] = entry
}

// Returns two totals that are as even as any, then have the most favorites, and then are closest.
pub fn Replies.best_meeting(self, blue: Totals) -> Meeting? {
  var best: Meeting? = none
  for total in 0..max_total + 1 {
    favorites = blue.most[total] else continue
    red = @to[total] else continue
    next = Meeting { red, blue: Entry { total, favorites } }
    if best is some(kept) and kept.order(@leeway) <= next.order(@leeway) { continue }
    best = next
  }

  best
}
