// The total ratings that one team can have, depending on who plays what. For each total, it keeps
// just the most players who can have a favorite role.
import ./balance { Rating }
import ./night { Leeway, max_rating, max_side_size, max_total }

pub type Total = Int where 0 <= it <= max_total

// A team's totals are usually close together, so loops only go from the lowest to the highest.
pub type Totals { most: [u8?; max_total + 1], lowest: Total, highest: Total }
  claim every total: Total {
    if @most[total] is not none { @lowest <= total <= @highest }
  }

pub fn Totals.empty() -> Totals {
  claim every total: Int { result.favorites_at(total) is none }

  Totals { most: [none; max_total + 1], lowest: max_total, highest: 0 }
}

// What a team has before anyone is on it.
pub fn Totals.of_nobody() -> Totals {
  claim every total: Int {
    result.favorites_at(total) == if total == 0 { some(0) } else { none }
  }

  var totals = Totals.empty()
  totals.lowest = 0
  totals.most[0] = 0
  totals
}

// Returns none if the team can't have this total.
pub fn Totals.favorites_at(self, total: Int) -> Int? {
  if 0 <= total <= max_total and @most[total] is some(count) { Int(count) } else { none }
}

// The team can have this total, with at least this many in a favorite role.
pub spec fn Totals.reaches(self, total: Int, favorites: Int) -> Bool {
  0 <= total <= max_total and @favorites_at(total) is some(most) and favorites <= most
}

// No entry is more than this many players could make, so there's room to add another's.
pub spec fn Totals.is_within(self, players: Int) -> Bool {
  every total: Total {
    if @favorites_at(total) is some(most) { total <= players * max_rating and most <= players }
  }
}

// Adds the totals that a smaller team has once one more player joins it.
pub fn Totals.add_joined(edit self, smaller: Totals, rating: Rating, is_favorite: Bool) {
  proved require smaller.is_within(max_side_size - 1)
  claim every players in 0..max_side_size {
    if smaller.is_within(players) and (old self).is_within(players + 1) { @is_within(players + 1) }
  }

  claim every total: Int, favorites: Int {
    @reaches(total, favorites)
      == ((old self).reaches(total, favorites)
        or smaller.reaches(total - rating, favorites - Int(is_favorite)))
  }

  for total in smaller.lowest..smaller.highest + 1 {
    invariant every each: Int, favorites: Int {
      @reaches(each, favorites)
        == ((old self).reaches(each, favorites)
          or each - rating < total and smaller.reaches(each - rating, favorites - Int(is_favorite)))
    }

    count = smaller.most[total] else continue
    joined = count + u8(is_favorite)
    if @most[total + rating] is some(most) and most >= joined { continue }
    @lowest = min(@lowest, total + rating)
    @highest = max(@highest, total + rating)
    @most[total + rating] = joined
  }
}

// One of a team's totals, and the most who can then have a favorite role.
pub data Entry { total: Total, favorites: u8 }

pub data Meeting { red: Entry, blue: Entry }

pub fn Meeting.gap(self) -> Int { (@red.total - @blue.total).abs() }
pub fn Meeting.favorites(self) -> Int { Int(@red.favorites) + @blue.favorites }

pub spec fn Meeting.is_from(self, red: Totals, blue: Totals) -> Bool {
  red.favorites_at(@red.total) == Int(@red.favorites)
    and blue.favorites_at(@blue.total) == Int(@blue.favorites)
}

// The meeting is more even than these two totals, or as even with more favorites, or no wider.
pub spec fn outdoes(
  meeting: Meeting?,
  leeway: Int,
  red: Totals,
  a: Int,
  blue: Totals,
  b: Int,
) -> Bool {
  (some(x), some(y)) = (red.favorites_at(a), blue.favorites_at(b)) else return true
  best = meeting else return false
  if max(best.gap(), leeway) != max((a - b).abs(), leeway) or best.favorites() == x + y {
    best.gap() <= (a - b).abs()
  } else {
    best.favorites() > x + y
  }
}

// How far a gap goes beyond those that count as even.
pub fn excess(gap: Size, leeway: Leeway) -> Size { max(gap - leeway, 0) }

// Ranks two totals by their excess, then the most favorites, then their gap. Less is better. It's
// one number, which is much quicker to compare than three, and each weight exceeds all that follows
// it.
fn penalty(gap: Total, favorites: Int, leeway: Leeway) -> Int {
  excess(gap, leeway) * excess_weight - favorites * favorite_weight + gap
}

const favorite_weight = 1 << 10
const excess_weight = 1 << 20

data Reply { entry: Entry, penalty: Int }

// A red team's best reply to each total that blue could have. It's worked out once, so that each of
// the hundreds of blue teams then takes one pass, whatever the leeway.
pub type Replies {
  to: ByTotal,
  // What it was worked out from, for the claims to name.
  pub readonly red: ProofOnly<Totals>,
  pub readonly leeway: ProofOnly<Leeway>,
}
  claim are_from(@to, @red, @leeway)
  claim every own: Total, total: Total { has_weighed(@to, @red, @leeway, own, total) }

type ByTotal = [Reply?; max_total + 1]

// Each reply is one of red's entries, and has the right penalty.
spec fn are_from(to: ByTotal, red: Totals, leeway: Leeway) -> Bool {
  every total: Total {
    if to[total] is some(reply) {
      red.favorites_at(reply.entry.total) == Int(reply.entry.favorites)
        and reply.penalty
          == penalty((reply.entry.total - total).abs(), reply.entry.favorites, leeway)
    }
  }
}

// The reply to this total is at least as good as any entry that red has for its own.
spec fn has_weighed(to: ByTotal, red: Totals, leeway: Leeway, own: Total, total: Total) -> Bool {
  favorites = red.most[own] else return true
  to[total] is some(reply) and reply.penalty <= penalty((own - total).abs(), favorites, leeway)
}

pub fn Replies.of(red: Totals, leeway: Leeway) -> Replies {
  claim result.red == red and result.leeway == leeway

  var to: ByTotal = [none; max_total + 1]

  // Each entry is offered upward and then downward, until one with as many favorites is nearer.
  for own in reverse red.lowest..red.highest + 1 {
    invariant are_from(to, red, leeway)
    invariant every a: Total, b: Total {
      if own <= a <= b { has_weighed(to, red, leeway, a, b) }
    }

    favorites = red.most[own] else continue
    for total in own..max_total + 1 {
      invariant are_from(to, red, leeway)
      invariant every a: Total, b: Total {
        if own < a <= b or own == a <= b < total { has_weighed(to, red, leeway, a, b) }
      }

      if total > own and red.most[total] is some(most) and most >= favorites { break }
      offer(edit to[total], Entry { total: own, favorites }, total, leeway)
    }
  }

  for own in red.lowest..red.highest + 1 {
    invariant are_from(to, red, leeway)
    invariant every a: Total, b: Total {
      if a <= b or a < own { has_weighed(to, red, leeway, a, b) }
    }

    favorites = red.most[own] else continue
    for total in reverse 0..own {
      if red.most[total] is some(most) and most >= favorites { break }
      offer(edit to[total], Entry { total: own, favorites }, total, leeway)
    }
  }

  Replies { to, red: proof_only(red), leeway: proof_only(leeway) }
}

fn offer(edit best: Reply?, entry: Entry, total: Total, leeway: Leeway) {
  reply = Reply { entry, penalty: penalty((entry.total - total).abs(), entry.favorites, leeway) }
  if best is some(kept) and kept.penalty <= reply.penalty { return }
  best = reply
}

// Returns two totals that are as even as any, then have the most favorites, and then are closest.
pub fn Replies.best_meeting(self, blue: Totals) -> Meeting? {
  claim never panics
  claim if result is some(meeting) { meeting.is_from(@red, blue) }
  claim every a: Total, b: Total { outdoes(result, @leeway, @red, a, blue, b) }

  var best: Meeting? = none, least = Int.max_value()
  for total in blue.lowest..blue.highest + 1 {
    invariant match best {
      some(kept) =>
        kept.is_from(@red, blue) and least == penalty(kept.gap(), kept.favorites(), @leeway)
      none => least == Int.max_value()
    }

    invariant every a: Total, b: Total {
      if b < total { outdoes(best, @leeway, @red, a, blue, b) }
    }

    favorites = blue.most[total] else continue
    reply = @to[total] else continue
    next = reply.penalty - Int(favorites) * favorite_weight
    if next >= least { continue }
    best = Meeting { red: reply.entry, blue: Entry { total, favorites } }
    least = next
  }

  best
}
