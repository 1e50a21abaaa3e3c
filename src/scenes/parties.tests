// Friends whom the requests to stay together, or the refusals, keep on the bench.
import json
import random
import server/scenarios { CommandResult, write_file }
import ../main { guests, in_season, level_scores, level_scores_of, no_place, run_night, with_tool }

fn party_night(seats: Int, names: [Text], together: [List<Text>]) -> Text {
  friends = names.map(name => "\{\"name\": \"{name}\"}").join(", ")
  "\{\"roles\": \{\"tank\": {seats}}, \"friends\": [{friends}], \"together\": {json.encode(together)}}"
}

// Whether a friend can reach more friends than a side holds, by following the requests.
fn is_in_large_party(name: Text, seats: Int, together: [List<Text>]) -> Bool {
  var party = Set.of([name])
  for _ in together {
    for names in together {
      if names.any(each => party.has(each)) { party.extend(names) }
    }
  }

  party.size > seats
}

// Those who play in some lineup. It tries every two teams.
fn who_can_play(names: [Text], seats: Int, together: [List<Text>]) -> Set<Text> {
  var teams = List<Set<Text>>(), players = Set<Text>()
  for bits in 0..1 << names.size {
    var team = Set<Text>()
    for id, name in names {
      if (bits >> id) & 1 == 1 { team.add(name) }
    }

    is_whole = together.all(pair => team.has(pair[0]) == team.has(pair[1]))
    if team.size == seats and is_whole { teams.push(team) }
  }

  for red in teams {
    if teams.any(blue => red.intersection(blue).is_empty()) { players.add_all(red) }
  }

  players
}

test "a party that's larger than a side is told why it sits out" with scenarios {
  night = party_night(2, guests[..7], [["Ann", "Bo"], ["Bo", "Cy"]])
  with_tool(() => {
    expect run_night(night, level_scores) == CommandResult {
      stdout: "Red, rated 100\n  tank  Di  50\n  tank  Ed  50\n\n"
        + "Blue, rated 100\n  tank  Flo  50\n  tank  Gus  50\n\n"
        + "Sitting out\n  Ann\n  Bo\n  Cy\n\n"
        + "Rating gap: 0\nOld draft's gap: 0 (not legal: it parts Ann and Bo)\n",
      stderr: "fair-sides: \"Ann\", \"Bo\" and \"Cy\" sit out, because they asked to stay together "
        + "and a side has only 2 seats\n",
    }
  })
}

test "a party that can neither play nor sit out is named" with scenarios {
  night = party_night(2, guests[..4], [["Ann", "Bo"], ["Bo", "Cy"]])
  with_tool(() => {
    expect run_night(night, level_scores) == CommandResult {
      exit_code: 1,
      stderr: "fair-sides: no lineup: \"Ann\", \"Bo\" and \"Cy\" asked to stay together, "
        + "and they outnumber both a side (2) and those who sit out (0)\n",
    }
  })
}

test "two parties that are too large each get a warning, or share the blame" with scenarios {
  with_tool(() => {
    together: List<List<Text>> = [["Ann", "Bo"], ["Cy", "Di"]]
    reason = "sit out, because they asked to stay together and a side has only 1 seat\n"
    expect run_night(party_night(1, guests[..6], together), level_scores).stderr
      == "fair-sides: \"Ann\" and \"Bo\" {reason}fair-sides: \"Cy\" and \"Di\" {reason}"
    expect run_night(party_night(1, guests[..5], together), level_scores).stderr
      == "fair-sides: no lineup: \"Ann\" and \"Bo\" asked to stay together, as did \"Cy\" and \"Di\", "
        + "and they outnumber both a side (1) and those who sit out (3)\n"
  })
}

test "a party is named in full, however long its names are" with scenarios {
  names = List.filled_by(16, id => "{id}".pad_start(200, 'x'))
  with_tool(() => {
    party = names[..each(14, 16)]
    result = run_night(party_night(1, names, [copy party]), level_scores_of(names))
    expect party.all(name => result.stderr.contains(name))
  })
}

test "a friend whom two pairs always bench is told why" with scenarios {
  night = party_night(2, guests[..5], [["Ann", "Bo"], ["Cy", "Di"]])
  with_tool(() => {
    expect run_night(night, level_scores) == CommandResult {
      stdout: "Red, rated 100\n  tank  Ann  50\n  tank  Bo   50\n\n"
        + "Blue, rated 100\n  tank  Cy  50\n  tank  Di  50\n\n"
        + "Sitting out\n  Ed\n\n"
        + "Rating gap: 0\nOld draft's gap: 0 (not legal: it parts Ann and Bo)\n",
      stderr: no_place(`"Ed"`),
    }
  })
}

test "a friend who refuses every role is told so, beside a party that's too large" with scenarios {
  night = `
    {"roles": {"tank": 1}, "together": [["Ann", "Bo"]],
     "friends": [{"name": "Ann"}, {"name": "Bo"}, {"name": "Cy", "refuses": ["tank"]},
       {"name": "Di"}, {"name": "Ed"}]}
    `
  with_tool(() => {
    write_file("season.json", "[]")
    expect run_night(night, level_scores, in_season) == CommandResult {
      stdout: "Red, rated 50\n  tank  Di  50\n\nBlue, rated 50\n  tank  Ed  50\n\n"
        + "Sitting out\n  Ann (streak 0)\n  Bo (streak 0)\n  Cy (streak 0)\n\n"
        + "Rating gap: 0\nOld draft's gap: 0 (not legal: it parts Ann and Bo)\n"
        + "In a favorite role: 2 of 2\n",
      stderr: "fair-sides: \"Ann\" and \"Bo\" sit out, because they asked to stay together "
        + "and a side has only 1 seat\n"
        + no_place(`"Cy"`),
    }
  })
}

test "one warning names all who have no place, but for a party that's too large" with scenarios {
  night = `
    {"roles": {"tank": 1, "healer": 1}, "together": [["Ann", "Bo"], ["Cy", "Di", "Ed"]],
     "friends": [{"name": "Jo", "refuses": ["tank", "healer"]},
       {"name": "Bo", "refuses": ["healer"]}, {"name": "Ann", "refuses": ["healer"]},
       {"name": "Cy"}, {"name": "Di"}, {"name": "Ed"},
       {"name": "Flo"}, {"name": "Gus"}, {"name": "Hal"}, {"name": "Ivy"}]}
    `
  with_tool(() => {
    write_file("season.json", "[]")
    expect run_night(night, level_scores, in_season).stderr
      == "fair-sides: \"Cy\", \"Di\" and \"Ed\" sit out, because they asked to stay together "
        + "and a side has only 2 seats\n"
        + no_place(`"Jo", "Bo" and "Ann"`)
  })
}

test "just the friends in parties that are too large, or with no place, are named" (seed: u64)
    with scenarios {
  var rng = random.new(seed)
  seats = 1 + rng.below(3)
  names = guests[..2 * seats + rng.below(11 - 2 * seats)]
  var together = List<List<Text>>()
  for _ in 0..rng.below(7) {
    together.push([names[rng.below(names.size)], names[rng.below(names.size)]])
  }

  too_many = names.filter(name => is_in_large_party(name, seats, together))
  players = who_can_play(names, seats, together)
  with_tool(() => {
    result = run_night(party_night(seats, names, together), level_scores)
    is_bench_too_small = too_many.size > names.size - 2 * seats
    if is_bench_too_small { expect result.exit_code == 1 }
    expect result.stderr.contains("sit out, because")
      == (result.exit_code == 0 and not too_many.is_empty())
    placeless_line = result.stderr.lines().first_where(line => line.contains("no place")) else ""
    for name in names {
      is_named = too_many.has(name) and (result.exit_code == 0 or is_bench_too_small)
      has_no_place = result.exit_code == 0 and not (players.has(name) or too_many.has(name))
      expect result.stderr.count(name) == Int(is_named or has_no_place)
      expect placeless_line.contains(name) == has_no_place
    }
  })
}
