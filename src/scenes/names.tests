// Names in tonight's file that are alike, blank or unsafe to print.
import server/scenarios { CommandResult }
import ../main { run_night, tank_scores, with_tool }

test "a near miss of a friend's name doesn't bring back last night's teams" with scenarios {
  night = `
    {"roles": {"tank": 2}, "last_night": {"red": ["ann", "Bo"], "blue": ["cy", "Di"]},
     "friends": [{"name": "Ann"}, {"name": "Bo"}, {"name": "Cy"}, {"name": "Di"}]}
    `
  with_tool(() => {
    result = run_night(night, tank_scores)
    expect result == CommandResult {
      exit_code: 2,
      stderr: "fair-sides: tonight.json: \"last_night\" has \"ann\", but tonight it's \"Ann\"\n",
    }
  })
}

test "Zoe and Zoë are two friends, and last night's Anne isn't Ann" with scenarios {
  night = `
    {"roles": {"tank": 1}, "last_night": {"red": ["Anne"], "blue": ["Zoe"]},
     "friends": [{"name": "Ann"}, {"name": "Zoe"}, {"name": "Zoë"}]}
    `
  sheet = "name,role,score\nAnn,tank,1\nZoe,tank,1\nZoë,tank,9\n"
  with_tool(() => {
    result = run_night(night, sheet)
    expect result == CommandResult {
      stdout: "Red, rated 42\n  tank  Ann  42\n\nBlue, rated 42\n  tank  Zoe  42\n\nSitting out\n  Zoë\n\n"
        + "Rating gap: 0\nOld draft's gap: 25\nPairs of teammates repeated from last night: 0\n",
    }
  })
}

test "a direction mark doesn't make a second Ann" with scenarios {
  night = `
    {"roles": {"tank": 1}, "friends": [{"name": "Ann"}, {"name": "Bo"}, {"name": "Ann\u200e"}]}
    `
  with_tool(() => {
    result = run_night(night, tank_scores)
    expect result.exit_code == 2 and result.stdout == "" and result.stderr.count("Ann") >= 2
  })
}

test "a message shows how two names that look the same were typed" with scenarios {
  night = `
    {"roles": {"tank": 1}, "friends": [{"name": "Zo\u00eb"}, {"name": "Zoe\u0308\u200b"}]}
    `
  with_tool(() => {
    result = run_night(night, tank_scores)
    expect result.stderr
      == "fair-sides: tonight.json: the friends \"Zoë\" and \"Zoe\u{308}\u{200b}\" "
        + "(typed \"Zoe<U+0308><U+200B>\") are too alike to tell apart\n"
  })
}

test "a name that's only a direction mark is blank" with scenarios {
  night = `
    {"roles": {"tank": 1}, "friends": [{"name": "Ann"}, {"name": "Bo"}, {"name": "\u200e"}]}
    `
  with_tool(() => {
    result = run_night(night, tank_scores)
    expect result.exit_code == 2 and result.stdout == "" and result.stderr.contains("blank")
  })
}

test "a name can't forge a line, whether it plays or sits out" with scenarios {
  night = `
    {"roles": {"tank": 1}, "friends": [{"name": "a\nb"}, {"name": "c\nd"}, {"name": "e\nf"}]}
    `
  with_tool(() => {
    result = run_night(night, tank_scores)
    expect result.stdout.count("\u{fffd}") == 3 and result.stdout.lines().size == 11
  })
}
