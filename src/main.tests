// These tests run the real main, with the real old script, on a simulated machine.
import server/scenarios { CommandResult, run_command, start_command, write_file }
import ./legacy { OldScript }

pub fn with_tool(scene: fn()) { scenarios.run(main, autostart: false, scene) }

pub const both_files = "tonight.json scores.csv"

pub fn write_night(night: Str, sheet: Str) {
  write_file("tonight.json", night)
  write_file("scores.csv", sheet)
}

pub fn run_night(night: Str, sheet: Str, options: Str = "") -> CommandResult {
  write_night(night, sheet)
  run_command("{both_files} {options}")
}

pub const in_season = "--season season.json"
pub const save_as = "{in_season} --save"

pub const example_night: Str = embed "../example/tonight.json"
pub const example_scores: Str = embed "../example/scores.csv"

pub const three_players = `
  {"roles": {"player": 1}, "friends": [{"name": "Ann"}, {"name": "Bo"}, {"name": "Cy"}]}
  `

pub const two_tanks = `{"roles": {"tank": 1}, "friends": [{"name": "Ann"}, {"name": "Bo"}]}`

pub const two_roles = `
  {"roles": {"tank": 1, "healer": 1},
   "friends": [{"name": "Ann"}, {"name": "Bo"}, {"name": "Cy"}, {"name": "Di"}]}
  `

pub const two_nights = `
  [{"night": "Mon", "red": ["Ann"], "blue": ["Bo"], "out": ["Cy"]},
   {"night": "Tue", "red": ["Ann"], "blue": ["Cy"], "out": ["Bo"]}]
  `

pub const guests: List<Text> = ["Ann", "Bo", "Cy", "Di", "Ed", "Flo", "Gus", "Hal", "Ivy", "Jo"]

// As a tank, Ann is rated 69, Bo 56, Cy 44 and Di 31.
pub const tank_scores = "name,role,score\nAnn,tank,4\nBo,tank,3\nCy,tank,2\nDi,tank,1\n"

pub const one_star = "name,role,score\nAnn,player,1\nBo,player,1\nCy,player,9\n"

// Everyone has played every role, and is rated 50.
pub fn level_scores_of(names: [Text]) -> Text {
  rows = names.map(name => "{name},player,1\n{name},tank,1\n{name},healer,1\n")
  "name,role,score\n" + rows.join("")
}

pub const level_scores = level_scores_of(guests)

pub fn refusal(message: Str) -> CommandResult {
  CommandResult { exit_code: 2, stderr: "fair-sides: {message}\n" }
}

pub fn no_place(names: Str) -> Text {
  "fair-sides: {names} can't play, "
    + "because the refusals and requests to stay together leave them no place\n"
}

pub fn lowered_to(gap: Int) -> Text {
  "fair-sides: --close-enough is lowered to {gap}, which is the old draft's gap\n"
}

test "the example night" with scenarios {
  expected = """
    Red, rated 214
      tank    Di   50
      damage  Bo   39
      damage  Flo  78
      healer  Gus  47

    Blue, rated 214
      tank    Ivy  50
      damage  Ann  39
      damage  Ed   50
      healer  Hal  75

    Sitting out
      Cy

    Rating gap: 0
    Old draft's gap: 15
    Pairs of teammates repeated from last night: 3

    """
  with_tool(() => {
    expect run_night(example_night, example_scores) == CommandResult { stdout: expected }
  })
}

test "an old draft that parts friends is called illegal" with scenarios {
  expected = """
    Red, rated 125
      tank  Ann  69
      tank  Bo   56

    Blue, rated 75
      tank  Cy  44
      tank  Di  31

    Rating gap: 50
    Old draft's gap: 26 (not legal: it parts Ann and Bo)

    """
  night = `
    {"roles": {"tank": 2}, "together": [["Ann", "Bo"]],
     "friends": [{"name": "Ann"}, {"name": "Bo"}, {"name": "Cy"}, {"name": "Di"}]}
    `
  with_tool(() => {
    expect run_night(night, tank_scores) == CommandResult { stdout: expected }
  })
}

test "an old draft that uses up the healers is called illegal" with scenarios {
  night = `
    {"roles": {"tank": 1, "healer": 1},
     "friends": [{"name": "Ann"}, {"name": "Bo"},
       {"name": "Cy", "refuses": ["healer"]}, {"name": "Di", "refuses": ["healer"]}]}
    `
  with_tool(() => {
    result = run_night(night, tank_scores)
    expect result.exit_code == 0
    expect result.stdout.ends_with(
      "Rating gap: 13\nOld draft's gap: 13 (not legal: it doesn't cover healer for red)\n"
    )
  })
}

test "with one on a side, last night's two don't meet again if others are as even" with scenarios {
  (red, blue) = each(("Ann", "Bo"), ("Bo", "Ann"), ("Bo", "Cy"), ("Cy", "Bo"))
  night = `
    {"roles": {"tank": 1}, "last_night": {"red": ["RED"], "blue": ["BLUE"]},
     "friends": [{"name": "Ann"}, {"name": "Bo"}, {"name": "Cy"}]}
    `
  with_tool(() => {
    // Ann is rated 67, Bo 50 and Cy 33, so Bo is an equally good match for either.
    sheet = "name,role,score\nAnn,tank,3\nBo,tank,2\nCy,tank,1\n"
    report = run_night(night.replace("RED", red).replace("BLUE", blue), sheet).stdout
    benched = if red == "Bo" { blue } else { red }
    expect report.contains("Sitting out\n  {benched}\n\nRating gap: 17\n")
  })
}

test "a near miss of a friend's name doesn't bring back last night's teams" with scenarios {
  night = `
    {"roles": {"tank": 2}, "last_night": {"red": ["ann", "Bo"], "blue": ["cy", "Di"]},
     "friends": [{"name": "Ann"}, {"name": "Bo"}, {"name": "Cy"}, {"name": "Di"}]}
    `
  with_tool(() => {
    result = run_night(night, tank_scores)
    expect result == CommandResult {
      exit_code: 2,
      stderr: "fair-sides: tonight.json: \"last_night\" has \"ann\", but tonight it's \"Ann\"\n",
    }
  })
}

test "Zoe and Zoë are two friends, and last night's Anne isn't Ann" with scenarios {
  night = `
    {"roles": {"tank": 1}, "last_night": {"red": ["Anne"], "blue": ["Zoe"]},
     "friends": [{"name": "Ann"}, {"name": "Zoe"}, {"name": "Zoë"}]}
    `
  sheet = "name,role,score\nAnn,tank,1\nZoe,tank,1\nZoë,tank,9\n"
  with_tool(() => {
    result = run_night(night, sheet)
    expect result == CommandResult {
      stdout: "Red, rated 42\n  tank  Ann  42\n\nBlue, rated 42\n  tank  Zoe  42\n\nSitting out\n  Zoë\n\n"
        + "Rating gap: 0\nOld draft's gap: 25\nPairs of teammates repeated from last night: 0\n",
    }
  })
}

test "a direction mark doesn't make a second Ann" with scenarios {
  night = `
    {"roles": {"tank": 1}, "friends": [{"name": "Ann"}, {"name": "Bo"}, {"name": "Ann\u200e"}]}
    `
  with_tool(() => {
    result = run_night(night, tank_scores)
    expect result.exit_code == 2 and result.stdout == "" and result.stderr.count("Ann") >= 2
  })
}

test "a message shows how two names that look the same were typed" with scenarios {
  night = `
    {"roles": {"tank": 1}, "friends": [{"name": "Zo\u00eb"}, {"name": "Zoe\u0308\u200b"}]}
    `
  with_tool(() => {
    result = run_night(night, tank_scores)
    expect result.stderr
      == "fair-sides: tonight.json: the friends \"Zoë\" and \"Zoe\u{308}\u{200b}\" "
        + "(typed \"Zoe<U+0308><U+200B>\") are too alike to tell apart\n"
  })
}

test "a name that's only a direction mark is blank" with scenarios {
  night = `
    {"roles": {"tank": 1}, "friends": [{"name": "Ann"}, {"name": "Bo"}, {"name": "\u200e"}]}
    `
  with_tool(() => {
    result = run_night(night, tank_scores)
    expect result.exit_code == 2 and result.stdout == "" and result.stderr.contains("blank")
  })
}

test "a name can't forge a line, whether it plays or sits out" with scenarios {
  night = `
    {"roles": {"tank": 1}, "friends": [{"name": "a\nb"}, {"name": "c\nd"}, {"name": "e\nf"}]}
    `
  with_tool(() => {
    result = run_night(night, tank_scores)
    expect result.stdout.count("\u{fffd}") == 3 and result.stdout.lines().size == 11
  })
}

test "a night with no lineup exits with 1, and prints no sides" with scenarios {
  with_tool(() => {
    expect run_night(`{"roles": {"tank": 1}, "friends": []}`, tank_scores) == CommandResult {
      exit_code: 1,
      stderr: "fair-sides: no lineup: the roles need 2 friends, but there are 0\n",
    }
  })
}

test "bad input exits with 2, and names its file" with scenarios {
  with_tool(() => {
    write_night(example_night, example_scores)
    expect run_command("x scores.csv")
      == CommandResult { exit_code: 2, stderr: "fair-sides: \"x\": no such file or folder\n" }
    expect run_night(`{"roles": {}, "friends": []}`, tank_scores) == CommandResult {
      exit_code: 2,
      stderr: "fair-sides: tonight.json: there has to be at least one role\n",
    }

    write_file("tonight.json", example_night)
    write_file("bad.csv", "name,role,score\nAnn,tank,lots\n")
    bad_score = run_command("tonight.json bad.csv")
    expect bad_score.exit_code == 2 and bad_score.stderr.starts_with("fair-sides: bad.csv: score")
    expect run_command("tonight.json").exit_code == 2
  })
}

test "a mistake in tonight's file is given its line" with scenarios {
  with_tool(() => {
    result = run_night("\{\n\"roles\": \{\"tank\": 1},\n\"friends\": [,]}", tank_scores)
    expect result.exit_code == 2 and result.stderr.starts_with("fair-sides: tonight.json:3: ")
  })
}

test "a broken answer from the old script exits with 3" with scenarios {
  OldScript.rate.answer_next(each(:ok([]), :canceled))
  with_tool(() => {
    expect run_night(example_night, example_scores) == CommandResult {
      exit_code: 3,
      stderr: "fair-sides: the old script gave no usable ratings\n",
    }
  })
}

test "an exception in the old script exits with 3, and gives its message" with scenarios {
  step = each("rate", "draft")
  exception = glue.LibraryError { message: "KeyError: 'Ann'" }
  if step == "rate" {
    OldScript.rate.answer_next(:failed(exception))
  } else {
    OldScript.draft.answer_next(:failed(exception))
  }

  with_tool(() => {
    expect run_night(example_night, example_scores) == CommandResult {
      exit_code: 3,
      stderr: "fair-sides: the old script failed to {step}: KeyError: 'Ann'\n",
    }
  })
}

test "a reader that goes away ends the tool with 141" with scenarios {
  with_tool(() => {
    write_night(example_night, example_scores)
    process = start_command(both_files)
    process.close_output()
    expect process.wait_for_exit(1m) == 141
  })
}
