fn set_of(members: [Lead]) -> Leads {
  var leads = Leads.empty()
  for lead in members { leads.add_shifted(Leads.level(), lead) }
  leads
}

test "a set has just the leads that were added" (members: List<Lead>) {
  leads = set_of(members)
  for lead in -max_total - 70..=max_total + 70 {
    expect leads.has(lead) == members.any(member => member == lead)
  }
}

test "shifting moves every lead, and keeps what was there" (
  kept: List<Lead>,
  moved: List<Lead>,
  change: Lead,
) {
  var leads = set_of(kept)
  leads.add_shifted(set_of(moved), change)
  for lead in -max_total..=max_total {
    expect leads.has(lead) == (kept.has(lead) or moved.any(each => each + change == lead))
  }
}

test "a lead that's shifted out of range doesn't come back" {
  var beyond = Leads.empty(), back = Leads.empty()
  beyond.add_shifted(set_of([800]), 1)
  back.add_shifted(beyond, -1)
  expect not back.has(800)
}

test "the closest pair is as close as any" (left: List<Lead>, right: List<Lead>) {
  gaps = left.flat_map(a => right.map(b => (a + b).abs()))
  pair = closest_pair(set_of(left), set_of(right))
  expect pair.map(((a, b)) => (a + b).abs()) == gaps.min()
  if pair is some((a, b)) { expect left.has(a) and right.has(b) }
}

test "the largest leads are paired too" {
  expect closest_pair(set_of([800]), set_of([800])) == (800, 800)
  expect closest_pair(set_of([-800]), set_of([-800, 800])) == (-800, 800)
}
