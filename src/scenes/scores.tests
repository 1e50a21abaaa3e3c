// Which past games count, and the warnings about those that don't.
import random
import server/scenarios { CommandResult }
import ../main { run_night, tank_scores, two_tanks, with_tool }

fn uncounted(column: Str, written: Str, line: Int, meant: Str) -> Text {
  "fair-sides: the scores have the {column} \"{written}\", first on line {line}, "
    + "and those games aren't counted for \"{meant}\"\n"
}

fn blank_rows(rows: Str, line: Int) -> Text {
  "fair-sides: the scores have {rows} with a blank name or role, first on line {line}, "
    + "and those games aren't counted for anyone\n"
}

// Adds a score to a sheet whose first column is a note. An empty row may come before it, and its
// note may take two lines. Returns the line that it starts on.
fn add_untidy_row(edit sheet: Text, edit rng: random.Rng, name: Str, role: Str) -> Int {
  sheet.add(["", "", "\n", "\r\n", ",,,\n", "\"\",\"\",\"\",\"\"\n"][rng.below(6)])
  line = sheet.count("\n") + 1
  note = ["", "won", "\"two\nlines\""][rng.below(3)]
  sheet.add("{note},{name},{role},3\n")
  line
}

test "a spreadsheet's scores are read, whatever their columns and line ends" with scenarios {
  night = `
    {"roles": {"tank": 1},
     "friends": [{"name": "Ann", "likes": ["tank"]}, {"name": "Bo"}, {"name": "Cy"}]}
    `
  sheet = "\u{feff}score,date,role,name\r\n9,Mon,tank, Ann \r\n,,,\r\n-1.5,Mon,tank,Bo\r\n"
    + "5,Mon, tank,Gus\r\n2,Tue,tank,Cy\r\n"
  with_tool(() => {
    expect run_night(night, sheet) == CommandResult {
      stdout: "Red, rated 31\n  tank  Bo  31\n\nBlue, rated 44\n  tank  Cy  44\n\n"
        + "Sitting out\n  Ann\n\nRating gap: 13\nOld draft's gap: 25\nIn a favorite role: 2 of 2\n",
    }
  })
}

test "a game counts for its friend and role, even with a pasted no-break space" with scenarios {
  with_tool(() => {
    plain = run_night(two_tanks, tank_scores + "Ann,tank,0\n")
    pasted = each("Ann\u{a0},tank,0\n", "Ann,\u{a0}tank,0\n")
    expect run_night(two_tanks, tank_scores + pasted) == plain
  })
}

test "a friend or a role that the scores never mention gets a warning" with scenarios {
  night = `{"roles": {"Tank": 1}, "friends": [{"name": "Ann"}, {"name": "bo"}]}`
  with_tool(() => {
    result = run_night(night, tank_scores)
    expect result.exit_code == 0
    expect result.stderr.lines() == [
      "fair-sides: no past scores for bo, so those ratings are a guess",
      "fair-sides: no past scores for Tank, so those ratings are a guess",
      uncounted("name", "Bo", 3, "bo").trim(),
      uncounted("role", "tank", 2, "Tank").trim(),
    ]
  })
}

test "games under a near miss get one warning, and still aren't counted" with scenarios {
  night = `{"roles": {"tank": 1}, "friends": [{"name": "Ann"}, {"name": "Bo"}, {"name": "Cy"}]}`
  with_tool(() => {
    by_name = "name,role,score\nAnn,tank,5\nann,tank,90\nann,tank,80\nBo,tank,10\nCy,tank,70\n"
    expect run_night(night, by_name) == CommandResult {
      stdout: "Red, rated 50\n  tank  Cy  50\n\nBlue, rated 40\n  tank  Bo  40\n\n"
        + "Sitting out\n  Ann\n\nRating gap: 10\nOld draft's gap: 10\n",
      stderr: uncounted("name", "ann", 3, "Ann"),
    }

    by_role = "name,role,score\nAnn,tank,5\nAnn,Tank,90\nAnn,Tank,80\nBo,tank,10\n"
    expect run_night(two_tanks, by_role) == CommandResult {
      stdout: "Red, rated 38\n  tank  Ann  38\n\nBlue, rated 62\n  tank  Bo  62\n\n"
        + "Rating gap: 24\nOld draft's gap: 24\n",
      stderr: uncounted("role", "Tank", 3, "tank"),
    }
  })
}

test "a spelling that's alike two friends gets one warning, which names both" with scenarios {
  night = `{"roles": {"tank": 1}, "friends": [{"name": "Aydin"}, {"name": "Aydın"}]}`
  sheet = "name,role,score\nAydin,tank,1\nAydın,tank,2\nAYDIN,tank,3\n"
  with_tool(() => {
    result = run_night(night, sheet)
    expect result.stderr == uncounted("name", "AYDIN", 4, `Aydin" or "Aydın`)
  })
}

// Ways to write a cell, each with the spelling of tonight's that it's a near miss of.
const name_cells: [(Str, Str?)] = [
  ("Ann", none),
  ("ann", "Ann"),
  ("ANN", "Ann"),
  ("Anne", none),
  ("Zoë", none),
  ("ZOË", "Zoë"),
  ("Zoe", none),
  ("Tank", none),
  ("gone", none),
  ("Gone", none),
]

const role_cells: [(Str, Str?)] = [
  ("tank", none),
  ("Tank", "tank"),
  ("TANK", "tank"),
  ("ann", none),
]

const paddings: [Str] = ["", " ", "\u{a0}"]

test "each near miss in untidy scores is reported once, with its first line" (seed: u64)
    with scenarios {
  var rng = random.new(seed), sheet = "note, name,role,score\n,Ann,tank,1\n,Zoë,tank,2\n"
  var expected = Map<(Text, Text), Text>()
  for _ in 0..rng.below(12) {
    name = name_cells[rng.below(name_cells.size)]
    role = role_cells[rng.below(role_cells.size)]
    (after_name, after_role) = (paddings[rng.below(3)], paddings[rng.below(3)])
    line = add_untidy_row(edit sheet, edit rng, name.0 + after_name, role.0 + after_role)
    for (column, (written, meant)) in [("name", name), ("role", role)] {
      if meant is some(known) {
        _ = expected.get_or_insert((column, written), uncounted(column, written, line, known))
      }
    }
  }

  night = `{"roles": {"tank": 1}, "friends": [{"name": "Ann"}, {"name": "Zoë"}]}`
  with_tool(() => {
    result = run_night(night, sheet)
    expect result.exit_code == 0
    expect result.stderr.lines().map(line => "{line}\n").sorted() == expected.values().sorted()
  })
}

test "scores with a blank name or role get one warning, and the same ratings" with scenarios {
  expected = """
    Red, rated 50
      tank  Ann  50

    Blue, rated 33
      tank  Bo  33

    Rating gap: 17
    Old draft's gap: 17
    In a favorite role: 2 of 2

    """
  (more, rows) = each(("", "1 row"), ("Bo,,100\n", "2 rows"))
  sheet = "name,role,score\nAnn,tank,9\nBo,tank,5\n,tank,100\n{more}"
  with_tool(() => {
    expect run_night(two_tanks, sheet, "--close-enough 0")
      == CommandResult { stdout: expected, stderr: blank_rows(rows, 4) }
  })
}

const blank_cells: [Str] = [
  "",
  "\"\"",
  " ",
  "\t",
  "\u{a0}",
  "\u{200e}",
  "\u{200b} \u{ad}",
  "\"\n\"",
]

const filled_cells: [Str] = ["Gone", "-", "0", " x ", "\u{200e}x", "李"]

fn draw_cell(edit rng: random.Rng) -> Text {
  cells = if rng.below(4) == 0 { blank_cells } else { filled_cells }
  cells[rng.below(cells.size)]
}

test "every row with nothing visible in its name or role is counted, and no other" (seed: u64)
    with scenarios {
  var rng = random.new(seed), sheet = "note,name,role,score\n,Ann,tank,1\n,Bo,tank,2\n"
  var lines = List<Int>()
  for _ in 0..rng.below(8) {
    (name, role) = (draw_cell(edit rng), draw_cell(edit rng))
    line = add_untidy_row(edit sheet, edit rng, name, role)
    if blank_cells.has(name) or blank_cells.has(role) { lines.push(line) }
  }

  with_tool(() => {
    result = run_night(two_tanks, sheet)
    warning = lines.first().map(line => blank_rows(lines.size.with_noun("row"), line))
    expect result.exit_code == 0 and result.stderr == (warning else "")
  })
}
