// A set of leads, where a lead is red's total rating less blue's. Millions of partial lineups share
// a few hundred leads, so each lead is one bit, and a friend is added to 64 of them at once.
import ./night { max_total }

// No lead is larger than a full side's total.
pub type Lead = Int where -max_total <= it <= max_total

const word_count = 2 * max_total / 64 + 1
const last_word_mask: u64 = (1 << (2 * max_total % 64 + 1)) - 1

// Bit n stands for the lead `n - max_total`.
pub type Leads { words: [u64; word_count] = [0; word_count] }
  // The spare bits stay clear, or a later shift could bring one back as a lead.
  claim @words[word_count - 1] <= last_word_mask

pub fn Leads.empty() -> Leads {
  claim every lead: Int { not result.has(lead) }

  Leads {}
}

// The set with just the lead 0, as it is before anyone is placed.
pub fn Leads.level() -> Leads {
  claim every lead: Int { result.has(lead) == (lead == 0) }

  var leads = Leads {}
  leads.words[max_total / 64] = 1 << (max_total % 64)
  leads
}

pub fn Leads.has(self, lead: Int) -> Bool {
  if not (-max_total <= lead <= max_total) { return false }
  bit = lead + max_total
  (@words[bit / 64] >> (bit % 64)) & 1 == 1
}

// Adds `lead + change` for each of the other set's leads, unless that's too large to be a Lead.
pub fn Leads.add_shifted(edit self, other: Leads, change: Lead) {
  claim every lead: Lead {
    @has(lead) == ((old self).has(lead) or other.has(lead - change))
  }

  for at in 0..word_count { @words[at] |= other.bits_from(64 * at - change) }
  @words[word_count - 1] &= last_word_mask
}

// Returns the 64 bits that start at this one. Those beyond either end are 0.
fn Leads.bits_from(self, start: Int) -> u64 {
  at = start.floor_div(64)
  offset = start.floor_mod(64)
  low = @words.get(at) else 0
  high = @words.get(at + 1) else 0
  if offset == 0 { low } else { (low >> offset) | (high <<% (64 - offset)) }
}

// Returns a lead from each set, such that the two come closest to canceling out.
pub fn closest_pair(left: Leads, right: Leads) -> (Lead, Lead)? {
  claim if result is some((a, b)) { left.has(a) and right.has(b) }
  claim every a: Lead, b: Lead {
    if left.has(a) and right.has(b) { result is some((x, y)) and (x + y).abs() <= (a + b).abs() }
  }

  // With the right's leads negated, the closest two are neighbors in one rising sweep.
  var best: (Lead, Lead)? = none, last_left: Lead? = none, last_right: Lead? = none
  for lead in -max_total..max_total + 1 {
    invariant if last_left is some(a) { left.has(a) and a < lead }
    invariant if last_right is some(b) { right.has(b) and -b < lead }
    invariant every a: Lead {
      if a < lead and left.has(a) { last_left is some(x) and a <= x }
    }

    invariant every b: Lead {
      if -b < lead and right.has(b) { last_right is some(y) and y <= b }
    }

    invariant every a: Lead, b: Lead {
      if a < lead and -b < lead and left.has(a) and right.has(b) {
        best is some((x, y)) and (x + y).abs() <= (a + b).abs()
      }
    }

    is_left = left.has(lead)
    is_right = right.has(-lead)
    if not (is_left or is_right) { continue }
    if is_left { last_left = lead }
    if is_right { last_right = -lead }
    (some(a), some(b)) = (last_left, last_right) else continue
    if a + b == 0 { return (a, b) }
    if best is some((x, y)) and (x + y).abs() <= (a + b).abs() { continue }
    best = (a, b)
  }

  best
}
