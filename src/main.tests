// These tests run the real main, with the real old script, on a simulated machine.
import random
import server/scenarios { CommandResult, run_command, start_command, write_file }
import ./legacy { OldScript }

pub fn with_tool(scene: fn()) { scenarios.run(main, autostart: false, scene) }

pub const both_files = "tonight.json scores.csv"

pub fn write_night(night: Str, sheet: Str) {
  write_file("tonight.json", night)
  write_file("scores.csv", sheet)
}

pub fn run_night(night: Str, sheet: Str, options: Str = "") -> CommandResult {
  write_night(night, sheet)
  run_command("{both_files} {options}")
}

pub const in_season = "--season season.json"
pub const save_as = "{in_season} --save"

pub const example_night: Str = embed "../example/tonight.json"
pub const example_scores: Str = embed "../example/scores.csv"

pub const three_players = `
  {"roles": {"player": 1}, "friends": [{"name": "Ann"}, {"name": "Bo"}, {"name": "Cy"}]}
  `

pub const two_tanks = `{"roles": {"tank": 1}, "friends": [{"name": "Ann"}, {"name": "Bo"}]}`

pub const two_roles = `
  {"roles": {"tank": 1, "healer": 1},
   "friends": [{"name": "Ann"}, {"name": "Bo"}, {"name": "Cy"}, {"name": "Di"}]}
  `

pub const two_nights = `
  [{"night": "Mon", "red": ["Ann"], "blue": ["Bo"], "out": ["Cy"]},
   {"night": "Tue", "red": ["Ann"], "blue": ["Cy"], "out": ["Bo"]}]
  `

pub const guests: List<Text> = ["Ann", "Bo", "Cy", "Di", "Ed", "Flo", "Gus", "Hal", "Ivy", "Jo"]

// As a tank, Ann is rated 69, Bo 56, Cy 44 and Di 31.
pub const tank_scores = "name,role,score\nAnn,tank,4\nBo,tank,3\nCy,tank,2\nDi,tank,1\n"

pub const one_star = "name,role,score\nAnn,player,1\nBo,player,1\nCy,player,9\n"

// Everyone has played every role, and is rated 50.
pub fn level_scores_of(names: [Text]) -> Text {
  rows = names.map(name => "{name},player,1\n{name},tank,1\n{name},healer,1\n")
  "name,role,score\n" + rows.join("")
}

pub const level_scores = level_scores_of(guests)

pub fn refusal(message: Str) -> CommandResult {
  CommandResult { exit_code: 2, stderr: "fair-sides: {message}\n" }
}

pub fn no_place(names: Str) -> Text {
  "fair-sides: {names} can't play, "
    + "because the refusals and requests to stay together leave them no place\n"
}

pub fn lowered_to(gap: Int) -> Text {
  "fair-sides: --close-enough is lowered to {gap}, which is the old draft's gap\n"
}

test "the example night" with scenarios {
  expected = """
    Red, rated 214
      tank    Di   50
      damage  Bo   39
      damage  Flo  78
      healer  Gus  47

    Blue, rated 214
      tank    Ivy  50
      damage  Ann  39
      damage  Ed   50
      healer  Hal  75

    Sitting out
      Cy

    Rating gap: 0
    Old draft's gap: 15
    Pairs of teammates repeated from last night: 3

    """
  with_tool(() => {
    expect run_night(example_night, example_scores) == CommandResult { stdout: expected }
  })
}

test "an old draft that parts friends is called illegal" with scenarios {
  expected = """
    Red, rated 125
      tank  Ann  69
      tank  Bo   56

    Blue, rated 75
      tank  Cy  44
      tank  Di  31

    Rating gap: 50
    Old draft's gap: 26 (not legal: it parts Ann and Bo)

    """
  night = `
    {"roles": {"tank": 2}, "together": [["Ann", "Bo"]],
     "friends": [{"name": "Ann"}, {"name": "Bo"}, {"name": "Cy"}, {"name": "Di"}]}
    `
  with_tool(() => {
    expect run_night(night, tank_scores) == CommandResult { stdout: expected }
  })
}

test "an old draft that uses up the healers is called illegal" with scenarios {
  night = `
    {"roles": {"tank": 1, "healer": 1},
     "friends": [{"name": "Ann"}, {"name": "Bo"},
       {"name": "Cy", "refuses": ["healer"]}, {"name": "Di", "refuses": ["healer"]}]}
    `
  with_tool(() => {
    result = run_night(night, tank_scores)
    expect result.exit_code == 0
    expect result.stdout.ends_with(
      "Rating gap: 13\nOld draft's gap: 13 (not legal: it doesn't cover healer for red)\n"
    )
  })
}

test "with one on a side, last night's two don't meet again if others are as even" with scenarios {
  (red, blue) = each(("Ann", "Bo"), ("Bo", "Ann"), ("Bo", "Cy"), ("Cy", "Bo"))
  night = `
    {"roles": {"tank": 1}, "last_night": {"red": ["RED"], "blue": ["BLUE"]},
     "friends": [{"name": "Ann"}, {"name": "Bo"}, {"name": "Cy"}]}
    `
  with_tool(() => {
    // Ann is rated 67, Bo 50 and Cy 33, so Bo is an equally good match for either.
    sheet = "name,role,score\nAnn,tank,3\nBo,tank,2\nCy,tank,1\n"
    report = run_night(night.replace("RED", red).replace("BLUE", blue), sheet).stdout
    benched = if red == "Bo" { blue } else { red }
    expect report.contains("Sitting out\n  {benched}\n\nRating gap: 17\n")
  })
}

test "a near miss of a friend's name doesn't bring back last night's teams" with scenarios {
  night = `
    {"roles": {"tank": 2}, "last_night": {"red": ["ann", "Bo"], "blue": ["cy", "Di"]},
     "friends": [{"name": "Ann"}, {"name": "Bo"}, {"name": "Cy"}, {"name": "Di"}]}
    `
  with_tool(() => {
    result = run_night(night, tank_scores)
    expect result == CommandResult {
      exit_code: 2,
      stderr: "fair-sides: tonight.json: \"last_night\" has \"ann\", but tonight it's \"Ann\"\n",
    }
  })
}

test "Zoe and Zoë are two friends, and last night's Anne isn't Ann" with scenarios {
  night = `
    {"roles": {"tank": 1}, "last_night": {"red": ["Anne"], "blue": ["Zoe"]},
     "friends": [{"name": "Ann"}, {"name": "Zoe"}, {"name": "Zoë"}]}
    `
  sheet = "name,role,score\nAnn,tank,1\nZoe,tank,1\nZoë,tank,9\n"
  with_tool(() => {
    result = run_night(night, sheet)
    expect result == CommandResult {
      stdout: "Red, rated 42\n  tank  Ann  42\n\nBlue, rated 42\n  tank  Zoe  42\n\nSitting out\n  Zoë\n\n"
        + "Rating gap: 0\nOld draft's gap: 25\nPairs of teammates repeated from last night: 0\n",
    }
  })
}

test "a direction mark doesn't make a second Ann" with scenarios {
  night = `
    {"roles": {"tank": 1}, "friends": [{"name": "Ann"}, {"name": "Bo"}, {"name": "Ann\u200e"}]}
    `
  with_tool(() => {
    result = run_night(night, tank_scores)
    expect result.exit_code == 2 and result.stdout == "" and result.stderr.count("Ann") >= 2
  })
}

test "a message shows how two names that look the same were typed" with scenarios {
  night = `
    {"roles": {"tank": 1}, "friends": [{"name": "Zo\u00eb"}, {"name": "Zoe\u0308\u200b"}]}
    `
  with_tool(() => {
    result = run_night(night, tank_scores)
    expect result.stderr
      == "fair-sides: tonight.json: the friends \"Zoë\" and \"Zoe\u{308}\u{200b}\" "
        + "(typed \"Zoe<U+0308><U+200B>\") are too alike to tell apart\n"
  })
}

test "a name that's only a direction mark is blank" with scenarios {
  night = `
    {"roles": {"tank": 1}, "friends": [{"name": "Ann"}, {"name": "Bo"}, {"name": "\u200e"}]}
    `
  with_tool(() => {
    result = run_night(night, tank_scores)
    expect result.exit_code == 2 and result.stdout == "" and result.stderr.contains("blank")
  })
}

test "a name can't forge a line, whether it plays or sits out" with scenarios {
  night = `
    {"roles": {"tank": 1}, "friends": [{"name": "a\nb"}, {"name": "c\nd"}, {"name": "e\nf"}]}
    `
  with_tool(() => {
    result = run_night(night, tank_scores)
    expect result.stdout.count("\u{fffd}") == 3 and result.stdout.lines().size == 11
  })
}

test "a night with no lineup exits with 1, and prints no sides" with scenarios {
  with_tool(() => {
    expect run_night(`{"roles": {"tank": 1}, "friends": []}`, tank_scores) == CommandResult {
      exit_code: 1,
      stderr: "fair-sides: no lineup: the roles need 2 friends, but there are 0\n",
    }
  })
}

fn party_night(seats: Int, names: [Text], together: [List<Text>]) -> Text {
  friends = names.map(name => "\{\"name\": \"{name}\"}").join(", ")
  "\{\"roles\": \{\"tank\": {seats}}, \"friends\": [{friends}], \"together\": {json.encode(together)}}"
}

test "a party that's larger than a side is told why it sits out" with scenarios {
  night = party_night(2, guests[..7], [["Ann", "Bo"], ["Bo", "Cy"]])
  with_tool(() => {
    expect run_night(night, level_scores) == CommandResult {
      stdout: "Red, rated 100\n  tank  Di  50\n  tank  Ed  50\n\n"
        + "Blue, rated 100\n  tank  Flo  50\n  tank  Gus  50\n\n"
        + "Sitting out\n  Ann\n  Bo\n  Cy\n\n"
        + "Rating gap: 0\nOld draft's gap: 0 (not legal: it parts Ann and Bo)\n",
      stderr: "fair-sides: \"Ann\", \"Bo\" and \"Cy\" sit out, because they asked to stay together "
        + "and a side has only 2 seats\n",
    }
  })
}

test "a party that can neither play nor sit out is named" with scenarios {
  night = party_night(2, guests[..4], [["Ann", "Bo"], ["Bo", "Cy"]])
  with_tool(() => {
    expect run_night(night, level_scores) == CommandResult {
      exit_code: 1,
      stderr: "fair-sides: no lineup: \"Ann\", \"Bo\" and \"Cy\" asked to stay together, "
        + "and they outnumber both a side (2) and those who sit out (0)\n",
    }
  })
}

test "two parties that are too large each get a warning, or share the blame" with scenarios {
  with_tool(() => {
    together: List<List<Text>> = [["Ann", "Bo"], ["Cy", "Di"]]
    reason = "sit out, because they asked to stay together and a side has only 1 seat\n"
    expect run_night(party_night(1, guests[..6], together), level_scores).stderr
      == "fair-sides: \"Ann\" and \"Bo\" {reason}fair-sides: \"Cy\" and \"Di\" {reason}"
    expect run_night(party_night(1, guests[..5], together), level_scores).stderr
      == "fair-sides: no lineup: \"Ann\" and \"Bo\" asked to stay together, as did \"Cy\" and \"Di\", "
        + "and they outnumber both a side (1) and those who sit out (3)\n"
  })
}

test "a party is named in full, however long its names are" with scenarios {
  names = List.filled_by(16, id => "{id}".pad_start(200, 'x'))
  with_tool(() => {
    party = names[..each(14, 16)]
    result = run_night(party_night(1, names, [copy party]), level_scores_of(names))
    expect party.all(name => result.stderr.contains(name))
  })
}

// Whether a friend can reach more friends than a side holds, by following the requests.
fn is_in_large_party(name: Text, seats: Int, together: [List<Text>]) -> Bool {
  var party = Set.of([name])
  for _ in together {
    for names in together {
      if names.any(each => party.has(each)) { party.extend(names) }
    }
  }

  party.size > seats
}

// Those who play in some lineup. It tries every two teams.
fn who_can_play(names: [Text], seats: Int, together: [List<Text>]) -> Set<Text> {
  var teams = List<Set<Text>>(), players = Set<Text>()
  for bits in 0..1 << names.size {
    var team = Set<Text>()
    for id, name in names {
      if (bits >> id) & 1 == 1 { team.add(name) }
    }

    is_whole = together.all(pair => team.has(pair[0]) == team.has(pair[1]))
    if team.size == seats and is_whole { teams.push(team) }
  }

  for red in teams {
    if teams.any(blue => red.intersection(blue).is_empty()) { players.add_all(red) }
  }

  players
}

test "just the friends in parties that are too large, or with no place, are named" (seed: u64)
    with scenarios {
  var rng = random.new(seed)
  seats = 1 + rng.below(3)
  names = guests[..2 * seats + rng.below(11 - 2 * seats)]
  var together = List<List<Text>>()
  for _ in 0..rng.below(7) {
    together.push([names[rng.below(names.size)], names[rng.below(names.size)]])
  }

  too_many = names.filter(name => is_in_large_party(name, seats, together))
  players = who_can_play(names, seats, together)
  with_tool(() => {
    result = run_night(party_night(seats, names, together), level_scores)
    is_bench_too_small = too_many.size > names.size - 2 * seats
    if is_bench_too_small { expect result.exit_code == 1 }
    expect result.stderr.contains("sit out, because")
      == (result.exit_code == 0 and not too_many.is_empty())
    placeless_line = result.stderr.lines().first_where(line => line.contains("no place")) else ""
    for name in names {
      is_named = too_many.has(name) and (result.exit_code == 0 or is_bench_too_small)
      has_no_place = result.exit_code == 0 and not (players.has(name) or too_many.has(name))
      expect result.stderr.count(name) == Int(is_named or has_no_place)
      expect placeless_line.contains(name) == has_no_place
    }
  })
}

test "bad input exits with 2, and names its file" with scenarios {
  with_tool(() => {
    write_night(example_night, example_scores)
    expect run_command("x scores.csv")
      == CommandResult { exit_code: 2, stderr: "fair-sides: \"x\": no such file or folder\n" }
    expect run_night(`{"roles": {}, "friends": []}`, tank_scores) == CommandResult {
      exit_code: 2,
      stderr: "fair-sides: tonight.json: there has to be at least one role\n",
    }

    write_file("tonight.json", example_night)
    write_file("bad.csv", "name,role,score\nAnn,tank,lots\n")
    bad_score = run_command("tonight.json bad.csv")
    expect bad_score.exit_code == 2 and bad_score.stderr.starts_with("fair-sides: bad.csv: score")
    expect run_command("tonight.json").exit_code == 2
  })
}

test "a mistake in tonight's file is given its line" with scenarios {
  with_tool(() => {
    result = run_night("\{\n\"roles\": \{\"tank\": 1},\n\"friends\": [,]}", tank_scores)
    expect result.exit_code == 2 and result.stderr.starts_with("fair-sides: tonight.json:3: ")
  })
}

test "a friend or a role that the scores never mention gets a warning" with scenarios {
  night = `{"roles": {"Tank": 1}, "friends": [{"name": "Ann"}, {"name": "bo"}]}`
  with_tool(() => {
    result = run_night(night, tank_scores)
    expect result.exit_code == 0
    expect result.stderr.lines() == [
      "fair-sides: no past scores for bo, so those ratings are a guess",
      "fair-sides: no past scores for Tank, so those ratings are a guess",
      uncounted("name", "Bo", 3, "bo").trim(),
      uncounted("role", "tank", 2, "Tank").trim(),
    ]
  })
}

test "games under a near miss get one warning, and still aren't counted" with scenarios {
  night = `{"roles": {"tank": 1}, "friends": [{"name": "Ann"}, {"name": "Bo"}, {"name": "Cy"}]}`
  with_tool(() => {
    by_name = "name,role,score\nAnn,tank,5\nann,tank,90\nann,tank,80\nBo,tank,10\nCy,tank,70\n"
    expect run_night(night, by_name) == CommandResult {
      stdout: "Red, rated 50\n  tank  Cy  50\n\nBlue, rated 40\n  tank  Bo  40\n\n"
        + "Sitting out\n  Ann\n\nRating gap: 10\nOld draft's gap: 10\n",
      stderr: uncounted("name", "ann", 3, "Ann"),
    }

    by_role = "name,role,score\nAnn,tank,5\nAnn,Tank,90\nAnn,Tank,80\nBo,tank,10\n"
    expect run_night(two_tanks, by_role) == CommandResult {
      stdout: "Red, rated 38\n  tank  Ann  38\n\nBlue, rated 62\n  tank  Bo  62\n\n"
        + "Rating gap: 24\nOld draft's gap: 24\n",
      stderr: uncounted("role", "Tank", 3, "tank"),
    }
  })
}

test "a spelling that's alike two friends gets one warning, which names both" with scenarios {
  night = `{"roles": {"tank": 1}, "friends": [{"name": "Aydin"}, {"name": "Aydın"}]}`
  sheet = "name,role,score\nAydin,tank,1\nAydın,tank,2\nAYDIN,tank,3\n"
  with_tool(() => {
    result = run_night(night, sheet)
    expect result.stderr == uncounted("name", "AYDIN", 4, `Aydin" or "Aydın`)
  })
}

fn uncounted(column: Str, written: Str, line: Int, meant: Str) -> Text {
  "fair-sides: the scores have the {column} \"{written}\", first on line {line}, "
    + "and those games aren't counted for \"{meant}\"\n"
}

// Ways to write a cell, each with the spelling of tonight's that it's a near miss of.
const name_cells: [(Str, Str?)] = [
  ("Ann", none),
  ("ann", "Ann"),
  ("ANN", "Ann"),
  ("Anne", none),
  ("Zoë", none),
  ("ZOË", "Zoë"),
  ("Zoe", none),
  ("Tank", none),
  ("gone", none),
  ("Gone", none),
]

const role_cells: [(Str, Str?)] = [
  ("tank", none),
  ("Tank", "tank"),
  ("TANK", "tank"),
  ("ann", none),
]

test "each near miss in untidy scores is reported once, with its first line" (seed: u64)
    with scenarios {
  var rng = random.new(seed), sheet = "note, name,role,score\n,Ann,tank,1\n,Zoë,tank,2\n"
  var expected = Map<(Text, Text), Text>()
  for _ in 0..rng.below(12) {
    sheet.add(["", "", "\n", "\r\n", ",,,\n", "\"\",\"\",\"\",\"\"\n"][rng.below(6)])
    line = sheet.count("\n") + 1
    sheet.add(["", "won", "\"two\nlines\""][rng.below(3)])
    for (column, cells) in [("name", name_cells), ("role", role_cells)] {
      (written, meant) = cells[rng.below(cells.size)]
      sheet.add(",{written}{["", " ", "\u{a0}"][rng.below(3)]}")
      if meant is some(name) {
        _ = expected.get_or_insert((column, written), uncounted(column, written, line, name))
      }
    }

    sheet.add(",3\n")
  }

  night = `{"roles": {"tank": 1}, "friends": [{"name": "Ann"}, {"name": "Zoë"}]}`
  with_tool(() => {
    result = run_night(night, sheet)
    expect result.exit_code == 0
    expect result.stderr.lines().map(line => "{line}\n").sorted() == expected.values().sorted()
  })
}

test "a game counts for its friend and role, even with a pasted no-break space" with scenarios {
  with_tool(() => {
    plain = run_night(two_tanks, tank_scores + "Ann,tank,0\n")
    pasted = each("Ann\u{a0},tank,0\n", "Ann,\u{a0}tank,0\n")
    expect run_night(two_tanks, tank_scores + pasted) == plain
  })
}

test "a broken answer from the old script exits with 3" with scenarios {
  OldScript.rate.answer_next(each(:ok([]), :canceled))
  with_tool(() => {
    expect run_night(example_night, example_scores) == CommandResult {
      exit_code: 3,
      stderr: "fair-sides: the old script gave no usable ratings\n",
    }
  })
}

test "an exception in the old script exits with 3, and gives its message" with scenarios {
  step = each("rate", "draft")
  exception = glue.LibraryError { message: "KeyError: 'Ann'" }
  if step == "rate" {
    OldScript.rate.answer_next(:failed(exception))
  } else {
    OldScript.draft.answer_next(:failed(exception))
  }

  with_tool(() => {
    expect run_night(example_night, example_scores) == CommandResult {
      exit_code: 3,
      stderr: "fair-sides: the old script failed to {step}: KeyError: 'Ann'\n",
    }
  })
}

test "a reader that goes away ends the tool with 141" with scenarios {
  with_tool(() => {
    write_night(example_night, example_scores)
    process = start_command(both_files)
    process.close_output()
    expect process.wait_for_exit(1m) == 141
  })
}

fn blank_rows(rows: Str, line: Int) -> Text {
  "fair-sides: the scores have {rows} with a blank name or role, first on line {line}, "
    + "and those games aren't counted for anyone\n"
}

test "scores with a blank name or role get one warning, and the same ratings" with scenarios {
  expected = """
    Red, rated 50
      tank  Ann  50

    Blue, rated 33
      tank  Bo  33

    Rating gap: 17
    Old draft's gap: 17
    In a favorite role: 2 of 2

    """
  (more, rows) = each(("", "1 row"), ("Bo,,100\n", "2 rows"))
  sheet = "name,role,score\nAnn,tank,9\nBo,tank,5\n,tank,100\n{more}"
  with_tool(() => {
    expect run_night(two_tanks, sheet, "--close-enough 0")
      == CommandResult { stdout: expected, stderr: blank_rows(rows, 4) }
  })
}

const blank_cells: [Str] = [
  "",
  "\"\"",
  " ",
  "\t",
  "\u{a0}",
  "\u{200e}",
  "\u{200b} \u{ad}",
  "\"\n\"",
]

const filled_cells: [Str] = ["Gone", "-", "0", " x ", "\u{200e}x", "李"]

test "every row with nothing visible in its name or role is counted, and no other" (seed: u64)
    with scenarios {
  var rng = random.new(seed), sheet = "note,name,role,score\n,Ann,tank,1\n,Bo,tank,2\n"
  var lines = List<Int>()
  for _ in 0..rng.below(8) {
    sheet.add(["", "", "\n", "\r\n", ",,,\n", "\"\",\"\",\"\",\"\"\n"][rng.below(6)])
    line = sheet.count("\n") + 1
    sheet.add(["", "won", "\"two\nlines\""][rng.below(3)])
    for _ in ["name", "role"] {
      is_blank = rng.below(4) == 0
      cells = if is_blank { blank_cells } else { filled_cells }
      sheet.add(",{cells[rng.below(cells.size)]}")
      if is_blank { lines.push_unique(line) }
    }

    sheet.add(",3\n")
  }

  with_tool(() => {
    result = run_night(two_tanks, sheet)
    warning = lines.first().map(line => blank_rows(lines.size.with_noun("row"), line))
    expect result.exit_code == 0 and result.stderr == (warning else "")
  })
}

test "a friend whom two pairs always bench is told why" with scenarios {
  night = party_night(2, guests[..5], [["Ann", "Bo"], ["Cy", "Di"]])
  with_tool(() => {
    expect run_night(night, level_scores) == CommandResult {
      stdout: "Red, rated 100\n  tank  Ann  50\n  tank  Bo   50\n\n"
        + "Blue, rated 100\n  tank  Cy  50\n  tank  Di  50\n\n"
        + "Sitting out\n  Ed\n\n"
        + "Rating gap: 0\nOld draft's gap: 0 (not legal: it parts Ann and Bo)\n",
      stderr: no_place(`"Ed"`),
    }
  })
}

test "one warning names all who have no place, but for a party that's too large" with scenarios {
  night = `
    {"roles": {"tank": 1, "healer": 1}, "together": [["Ann", "Bo"], ["Cy", "Di", "Ed"]],
     "friends": [{"name": "Jo", "refuses": ["tank", "healer"]},
       {"name": "Bo", "refuses": ["healer"]}, {"name": "Ann", "refuses": ["healer"]},
       {"name": "Cy"}, {"name": "Di"}, {"name": "Ed"},
       {"name": "Flo"}, {"name": "Gus"}, {"name": "Hal"}, {"name": "Ivy"}]}
    `
  with_tool(() => {
    write_file("season.json", "[]")
    expect run_night(night, level_scores, in_season).stderr
      == "fair-sides: \"Cy\", \"Di\" and \"Ed\" sit out, because they asked to stay together "
        + "and a side has only 2 seats\n"
        + no_place(`"Jo", "Bo" and "Ann"`)
  })
}
