// The exit code and the message for each way that a plain night can fail.
import glue
import server/scenarios { CommandResult, run_command, start_command, write_file }
import ../legacy { OldScript }
import ../main {
  both_files, example_night, example_scores, level_scores, run_night, tank_scores, with_tool,
  write_night,
}

test "a night with no lineup exits with 1, and prints no sides" with scenarios {
  with_tool(() => {
    expect run_night(`{"roles": {"tank": 1}, "friends": []}`, tank_scores) == CommandResult {
      exit_code: 1,
      stderr: "fair-sides: no lineup: the roles need 2 friends, but there are 0\n",
    }
  })
}

test "the reason for no lineup is too few friends, too few for a role, or the wishes"
    with scenarios {
  too_few = `
    {"roles": {"tank": 1, "healer": 1},
     "friends": [{"name": "Ann"}, {"name": "Bo"}, {"name": "Cy"}]}
    `
  one_healer = `
    {"roles": {"tank": 1, "healer": 1},
     "friends": [{"name": "Ann", "refuses": ["healer"]}, {"name": "Bo", "refuses": ["healer"]},
       {"name": "Cy", "refuses": ["healer"]}, {"name": "Di"}]}
    `
  three_pairs = `
    {"roles": {"player": 3}, "together": [["Ann", "Bo"], ["Cy", "Di"], ["Ed", "Flo"]],
     "friends": [{"name": "Ann"}, {"name": "Bo"}, {"name": "Cy"}, {"name": "Di"}, {"name": "Ed"},
       {"name": "Flo"}]}
    `
  (night, reason) = each(
    (too_few, "the roles need 4 friends, but there are 3"),
    (one_healer, "2 friends have to play healer, but 1 will"),
    (three_pairs, "the roles can't be covered with these refusals and requests to stay together"),
  )
  with_tool(() => {
    expect run_night(night, level_scores)
      == CommandResult { exit_code: 1, stderr: "fair-sides: no lineup: {reason}\n" }
  })
}

test "bad input exits with 2, and names its file" with scenarios {
  with_tool(() => {
    write_night(example_night, example_scores)
    expect run_command("x scores.csv")
      == CommandResult { exit_code: 2, stderr: "fair-sides: \"x\": no such file or folder\n" }
    expect run_night(`{"roles": {}, "friends": []}`, tank_scores) == CommandResult {
      exit_code: 2,
      stderr: "fair-sides: tonight.json: there has to be at least one role\n",
    }

    write_file("tonight.json", example_night)
    write_file("bad.csv", "name,role,score\nAnn,tank,lots\n")
    bad_score = run_command("tonight.json bad.csv")
    expect bad_score.exit_code == 2 and bad_score.stderr.starts_with("fair-sides: bad.csv: score")
    expect run_command("tonight.json").exit_code == 2
  })
}

test "a mistake in tonight's file is given its line" with scenarios {
  with_tool(() => {
    result = run_night("\{\n\"roles\": \{\"tank\": 1},\n\"friends\": [,]}", tank_scores)
    expect result.exit_code == 2 and result.stderr.starts_with("fair-sides: tonight.json:3: ")
  })
}

test "a broken answer from the old script exits with 3" with scenarios {
  OldScript.rate.answer_next(each(:ok([]), :canceled))
  with_tool(() => {
    expect run_night(example_night, example_scores) == CommandResult {
      exit_code: 3,
      stderr: "fair-sides: the old script gave no usable ratings\n",
    }
  })
}

test "an exception in the old script exits with 3, and gives its message" with scenarios {
  step = each("rate", "draft")
  exception = glue.LibraryError { message: "KeyError: 'Ann'" }
  if step == "rate" {
    OldScript.rate.answer_next(:failed(exception))
  } else {
    OldScript.draft.answer_next(:failed(exception))
  }

  with_tool(() => {
    expect run_night(example_night, example_scores) == CommandResult {
      exit_code: 3,
      stderr: "fair-sides: the old script failed to {step}: KeyError: 'Ann'\n",
    }
  })
}

test "a reader that goes away ends the tool with 141" with scenarios {
  with_tool(() => {
    write_night(example_night, example_scores)
    process = start_command(both_files)
    process.close_output()
    expect process.wait_for_exit(1m) == 141
  })
}
