import json
import random
import ./lineup { Place }
import ./night { Friend, Role }
import ./outcome { decide }
import ./samples { night_from, ratings_from }
import ./tonight

// Each friend will play just one role, so that there's always a lineup, and it's quick to find.
fn outcome_from(edit rng: random.Rng) -> Outcome {
  var night = night_from(edit rng), wanted = List<Int>()
  for id, role in night.roles { wanted.grow_by(2 * role.seats, id) }
  while wanted.size < night.friends.size { wanted.push(rng.below(night.roles.size)) }
  rng.shuffle(edit wanted)
  for id, edit friend in night.friends {
    friend.refused = List.filled_by(night.roles.size, role => role)
    _ = friend.refused.remove(wanted[id])
  }

  decide(night, ratings_from(edit rng, night), List.filled(night.friends.size, Place.sits_out))
}

// Reads the report as a friend would: each indented line's cells, after the heading above it.
fn entries(report: Str) -> List<List<Text>> {
  var found = List<List<Text>>(), heading = ""
  for row in report.lines() {
    if not row.starts_with("  ") {
      heading = row.cut(',').0
      continue
    }

    var cells: List<Text> = [heading]
    for cell in row.split_text("  ") {
      if not cell.is_blank() { cells.push(cell.trim()) }
    }

    found.push(cells)
  }

  found
}

test "the printed report names everyone once, under the right heading" (seed: u64) {
  var rng = random.new(seed)
  outcome = outcome_from(edit rng)
  var expected = List<List<Text>>()
  for id, friend in outcome.night.friends {
    expected.push(match outcome.places[id] {
      :sits_out => ["Sitting out", friend.name]
      :plays(side, role) => [
        if side == :red { "Red" } else { "Blue" },
        outcome.night.roles[role].name,
        friend.name,
        "{outcome.ratings[id][role]}",
      ]
    })
  }

  expect entries(text(outcome)).sorted() == expected.sorted()
}

// Every text of up to three pieces, most of which the report changes or a reader can't see.
fn awkward_names() -> List<Text> {
  pieces = ["", "A", " ", "\t", "\u{1}", "\u{200b}", "\u{200e}", "\u{202e}", "\u{fffd}"]
  var names = List<Text>()
  for a in pieces {
    for b in pieces {
      for c in pieces { names.push_unique("{a}{b}{c}") }
    }
  }

  names
}

fn are_accepted(names: [Text]) -> Bool {
  friends = names.map(name => "\{\"name\": {json.quote(name)}}").join(", ")
  _ = tonight.read("\{\"roles\": \{\"tank\": 1}, \"friends\": [{friends}]}") catch _ {
    return false
  }

  true
}

// What a reader sees of the name in a real report, under red, under blue and on the bench.
fn printed_as(name: Str) -> List<Text> {
  night = Night {
    roles: [Role { name: "tank", seats: 1 }],
    friends: List.filled_by(3, id => Friend { name, party: id }),
  }

  report = text(decide(night, List.filled(3, [50]), List.filled(3, Place.sits_out)))
  report.lines().filter(row => row.starts_with("  ")).map(row => {
    "{row.trim_prefix("  tank").trim_suffix("50").replace("\u{200b}", "").trim()}"
  })
}

test "no friend is printed with no name, and no two are printed under the same one" {
  var owners = Map<Text, List<Text>>()
  for name in awkward_names().filter(each => are_accepted([each])) {
    for printed in printed_as(name) { owners.get_or_insert(printed, []).push_unique(name) }
  }

  expect owners.has("A") and not owners.has("")
  for _, names in owners {
    for at, name in names {
      for other in names[..at] { expect not are_accepted([other, name]) }
    }
  }
}
