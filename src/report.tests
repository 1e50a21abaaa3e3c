import random
import ./lineup { Place }
import ./outcome { decide }
import ./samples { night_from, ratings_from }

// Each friend will play just one role, so that there's always a lineup, and it's quick to find.
fn outcome_from(edit rng: random.Rng) -> Outcome {
  var night = night_from(edit rng), wanted = List<Int>()
  for id, role in night.roles { wanted.grow_by(2 * role.seats, id) }
  while wanted.size < night.friends.size { wanted.push(rng.below(night.roles.size)) }
  rng.shuffle(edit wanted)
  for id, edit friend in night.friends {
    friend.refused = List.filled_by(night.roles.size, role => role)
    _ = friend.refused.remove(wanted[id])
  }

  decide(night, ratings_from(edit rng, night), List.filled(night.friends.size, Place.sits_out))
}

// Reads the report as a friend would: each indented line's cells, after the heading above it.
fn entries(report: Str) -> List<List<Text>> {
  var found = List<List<Text>>(), heading = ""
  for row in report.lines() {
    if not row.starts_with("  ") {
      heading = row.cut(',').0
      continue
    }

    var cells: List<Text> = [heading]
    for cell in row.split_text("  ") {
      if not cell.is_blank() { cells.push(cell.trim()) }
    }

    found.push(cells)
  }

  found
}

test "the printed report names everyone once, under the right heading" (seed: u64) {
  var rng = random.new(seed)
  outcome = outcome_from(edit rng)
  var expected = List<List<Text>>()
  for id, friend in outcome.night.friends {
    expected.push(match outcome.places[id] {
      :sits_out => ["Sitting out", friend.name]
      :plays(side, role) => [
        if side == :red { "Red" } else { "Blue" },
        outcome.night.roles[role].name,
        friend.name,
        "{outcome.ratings[id][role]}",
      ]
    })
  }

  expect entries(text(outcome)).sorted() == expected.sorted()
}
