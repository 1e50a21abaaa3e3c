// Saving and redoing a night, and what a failing disk or a second run does to that.
import glue
import server/scenarios { CommandResult, read_file, run_command, write_file }
import ../legacy { OldScript }
import ../main {
  both_files, guests, in_season, level_scores, no_place, refusal, run_night, save_as, tank_scores,
  three_players, two_nights, with_tool, write_night,
}

fn new_season(path: Str) -> Text { "fair-sides: {path} wasn't there, so it's a new season\n" }

test "a night is saved, redone for a latecomer, and followed by the next" with scenarios {
  four = `
    {"roles": {"tank": 1, "healer": 1}, "together": [["Ann", "Bo"]],
     "friends": [{"name": "Ann", "likes": ["tank"]}, {"name": "Bo", "likes": ["healer"]},
       {"name": "Cy", "likes": ["tank"]}, {"name": "Di", "likes": ["healer"]}]}
    `
  five = `
    {"roles": {"tank": 1, "healer": 1}, "together": [["Ann", "Di"], ["Cy", "Ed"]],
     "friends": [{"name": "Ann", "likes": ["tank"]}, {"name": "Bo", "likes": ["tank"]},
       {"name": "Cy", "likes": ["tank"]}, {"name": "Di", "likes": ["healer"]},
       {"name": "Ed", "likes": ["healer"]}]}
    `
  first = """
    Red, rated 100
      tank    Ann  50
      healer  Bo   50

    Blue, rated 100
      tank    Cy  50
      healer  Di  50

    Rating gap: 0
    Old draft's gap: 0 (not legal: it parts Ann and Bo)
    In a favorite role: 4 of 4

    """
  redone = """
    Red, rated 100
      tank    Ann  50
      healer  Di   50

    Blue, rated 100
      tank    Cy  50
      healer  Ed  50

    Sitting out
      Bo (streak 0)

    Rating gap: 0
    Old draft's gap: 0 (not legal: it parts Ann and Di)
    In a favorite role: 4 of 4

    """
  next = """
    Red, rated 100
      tank    Bo  50
      healer  Di  50

    Blue, rated 100
      tank    Cy  50
      healer  Ed  50

    Sitting out
      Ann (streak 1)

    Rating gap: 0
    Old draft's gap: 0 (not legal: it parts Cy and Ed)
    Pairs of teammates repeated from last night: 1
    In a favorite role: 4 of 4

    """
  with_tool(() => {
    expect run_night(four, level_scores, "{save_as} 2027-01-04")
      == CommandResult { stdout: first, stderr: new_season("season.json") }
    expect run_night(five, level_scores, "{save_as} 2027-01-04") == CommandResult {
      stdout: redone,
      stderr: "fair-sides: the night 2027-01-04 was already saved, so it's redone and replaced\n"
        + no_place(`"Bo"`),
    }

    expect run_night(five.replace(`["Ann", "Di"], `, ""), level_scores, "{save_as} 2027-01-05")
      == CommandResult { stdout: next }
    expect read_file("season.json")
      == `
        [
          {"night":"2027-01-04","red":["Ann","Di"],"blue":["Cy","Ed"],"out":["Bo"]},
          {"night":"2027-01-05","red":["Bo","Di"],"blue":["Cy","Ed"],"out":["Ann"]}
        ]
        `
        + "\n"
  })
}

test "three friends take turns, and redoing any night changes nothing" with scenarios {
  with_tool(() => {
    var benched = List<Text>()
    for night in 0..6 {
      first = run_night(three_players, level_scores, "{save_as} n{night}")
      saved = read_file("season.json")
      again = run_night(three_players, level_scores, "{save_as} n{night}")
      expect first.stderr == if night == 0 { new_season("season.json") } else { "" }
      expect again.stderr.contains("replaced")
      expect again.stdout == first.stdout and read_file("season.json") == saved
      benched.push(first.stdout.cut_text("Sitting out\n  ").1?.cut(' ').0 else "")
    }

    expect benched[..3].sorted() == guests[..3] and benched[3..] == benched[..3]
  })
}

test "a slip in the season's path starts a new season, and says so" with scenarios {
  expected = """
    Red, rated 58
      player  Ann  58

    Blue, rated 58
      player  Bo  58

    Sitting out
      Cy (streak 0)

    Rating gap: 0
    Old draft's gap: 0
    In a favorite role: 2 of 2

    """
  with_tool(() => {
    write_file("season.json", two_nights)
    sheet = "name,role,score\nAnn,player,9\nBo,player,9\nCy,player,1\n"
    expect run_night(three_players, sheet, "--season saeson.json --save Wed")
      == CommandResult { stdout: expected, stderr: new_season("saeson.json") }
  })
}

test "--save needs a season, and a name that isn't blank or an earlier night's" with scenarios {
  with_tool(() => {
    write_file("season.json", two_nights)
    expect run_night(three_players, level_scores, "{save_as} Mon")
      == refusal("season.json: there's already a night Mon, and only the last one can be redone")

    no_name = each("--save=", "--save ' '", "--save \u{200e}")
    blank = run_night(three_players, level_scores, "{in_season} {no_name}")
    expect blank.exit_code == 2 and blank.stdout == "" and blank.stderr.contains("blank")

    alone = run_night(three_players, level_scores, "--save Wed")
    expect alone.exit_code == 2 and alone.stdout == "" and alone.stderr.contains("needs --season")
    expect read_file("season.json") == two_nights
  })
}

test "an earlier night's name is refused before there's any search for a lineup" with scenarios {
  seats = each(1, 2)  // Three friends are too few for two.
  night = three_players.replace(`"player": 1`, "\"tank\": {seats}")
  with_tool(() => {
    write_file("season.json", two_nights)
    expect run_night(night, level_scores, "{save_as} Mon")
      == refusal("season.json: there's already a night Mon, and only the last one can be redone")
    expect read_file("season.json") == two_nights
  })
}

test "a slip in a redo is refused with both spellings, and saves nothing" with scenarios {
  (written, shown, meant) =
    each(("tue", `"tue"`, "Tue"), ("Tue ", `"Tue " (typed "Tue ")`, "Tue"), ("MON", `"MON"`, "Mon"))
  with_tool(() => {
    write_file("season.json", two_nights)
    expect run_night(three_players, level_scores, "{save_as} '{written}'")
      == refusal("season.json: {shown} can't be a new night, since there's already \"{meant}\"")
    expect read_file("season.json") == two_nights
  })
}

test "a season that already has alike nights opens, and its last can be redone" with scenarios {
  expected = """
    Red, rated 50
      player  Bo  50

    Blue, rated 50
      player  Cy  50

    Sitting out
      Ann (streak 2)

    Rating gap: 0
    Old draft's gap: 0
    Pairs of teammates repeated from last night: 0
    In a favorite role: 2 of 2

    """
  with_tool(() => {
    write_file(
      "season.json",
      `
        [{"night": "Sun", "red": ["Ann"], "blue": ["Cy"], "out": ["Bo"]},
         {"night": "Mon", "red": ["Ann"], "blue": ["Bo"], "out": ["Cy"]},
         {"night": "mon", "red": ["Ann"], "blue": ["Cy"], "out": ["Bo"]}]
        `,
    )
    expect run_night(three_players, level_scores, "{save_as} mon") == CommandResult {
      stdout: expected,
      stderr: "fair-sides: the night mon was already saved, so it's redone and replaced\n",
    }

    expect run_night(three_players, level_scores, "{save_as} MON")
      == refusal(`season.json: "MON" can't be a new night, since there's already "Mon" and "mon"`)
    expect read_file("season.json")?.count("night") == 3
  })
}

test "a near miss in an earlier night, or in one that's redone, saves nothing" with scenarios {
  (list, night) = each(("out", "Mon"), ("blue", "Tue"))
  misspelled = two_nights.replace("{list}\": [\"Cy", "{list}\": [\"cy")
  with_tool(() => {
    write_file("season.json", misspelled)
    expect run_night(three_players, level_scores, "{save_as} {each("Tue", "Wed")}")
      == refusal("season.json: the night {night} has \"cy\", but tonight it's \"Cy\"")
    expect read_file("season.json") == misspelled
  })
}

test "a run that finds no lineup, or can't read the season, saves nothing" with scenarios {
  too_few = three_players.replace(`"player": 1`, `"player": 2`)
  with_tool(() => {
    expect run_night(too_few, level_scores, "{save_as} Tue").exit_code == 1
      and read_file("season.json") is none

    write_file("season.json", two_nights)
    result = run_night(too_few, level_scores, "{save_as} Tue")
    expect result.exit_code == 1 and not result.stderr.contains("replaced")
    expect read_file("season.json") == two_nights

    damaged = two_nights.first_bytes(each(0, 70))
    write_file("season.json", damaged)
    expect run_night(three_players, level_scores, "{save_as} Wed").exit_code == 2
    expect read_file("season.json") == damaged
  })
}

test "a run whose old script fails saves nothing" with scenarios {
  exception = glue.LibraryError { message: "KeyError: 'Ann'" }
  if each("rate", "draft") == "rate" {
    OldScript.rate.answer_next(:failed(exception))
  } else {
    OldScript.draft.answer_next(:failed(exception))
  }

  with_tool(() => {
    write_file("season.json", two_nights)
    expect run_night(three_players, level_scores, "{save_as} Wed").exit_code == 3
    expect read_file("season.json") == two_nights
  })
}

test "a season in a folder that isn't there can't be written" with scenarios {
  with_tool(() => {
    folder = each("nowhere", "tonight.json")
    result = run_night(three_players, tank_scores, "--season {folder}/season.json --save Mon")
    expect result.exit_code == 3 and result.stdout == ""
  })
}

// Saves the night whose files are already written, so that only the run meets the disk's faults.
fn save_command(name: Str) -> Text { "{both_files} {save_as} {name}" }

test "a season that can't be written stays as it was, and no lineup is printed" with scenarios {
  with_tool(() => {
    write_file("season.json", two_nights)
    write_night(three_players, level_scores)
    scenarios.main_host().edit_disk((edit disk) => disk.free_bytes = 0)
    result = run_command(save_command(each("Tue", "Wed")))
    expect result.exit_code == 3 and result.stdout == ""
    expect result.stderr.starts_with("fair-sides: the night couldn't be saved: ")
    expect read_file("season.json") == two_nights
  })
}

test "wherever the disk fails once, the night is both saved and printed, or neither"
    with scenarios {
  (has_file, name) = each((false, "Wed"), (true, "Wed"), (true, "Tue"))
  with_tool(() => {
    if has_file { write_file("season.json", two_nights) }
    write_night(three_players, level_scores)
    before = read_file("season.json")
    changes_that_work = each(0..8)
    scenarios.main_host().edit_disk((edit disk) => disk.failing_changes = [changes_that_work])
    result = run_command(save_command(name))
    is_saved = read_file("season.json") != before
    expect result.exit_code == if is_saved { 0 } else { 3 }
    expect result.stdout.starts_with("Red") == is_saved
    expect result.stderr.contains("replaced") == (is_saved and name == "Tue")
  })
}

test "a disk that gives out once the file is replaced isn't said to have left it" with scenarios {
  with_tool(() => {
    write_file("season.json", two_nights)
    write_night(three_players, level_scores)
    scenarios.main_host().edit_disk((edit disk) => disk.syncs_before_failure = 1)
    result = run_command(save_command("Wed"))
    expect result.exit_code == 3 and result.stdout == ""
    expect result.stderr.starts_with("fair-sides: the night was written, but may not last, ")
    expect read_file("season.json")?.count("night") == 3
  })
}

type Trouble = no_trouble | no_lineup | disk_fails_once | disk_gives_out

test "whatever goes wrong, we hear of a new season just if its file was made" with scenarios {
  (had, trouble) = (each(none, some("[]"), some(two_nights)), each(Trouble.all))
  with_tool(() => {
    if had is some(text) { write_file("season.json", text) }
    write_night(three_players, level_scores)
    match trouble {
      :no_trouble => {}
      :no_lineup => write_file("tonight.json", three_players.replace(`"player": 1`, `"player": 2`))
      :disk_fails_once => {
        changes_that_work = each(0..8)
        scenarios.main_host().edit_disk((edit disk) => disk.failing_changes = [changes_that_work])
      }
      :disk_gives_out => {
        syncs_that_work = each(0..3)
        scenarios.main_host().edit_disk((edit disk) => disk.syncs_before_failure = syncs_that_work)
      }
    }

    result = run_command(save_command("Tue"))
    was_made = had is none and read_file("season.json") is not none
    expect result.stderr.count("new season") == Int(was_made)
  })
}

test "a save that's killed or loses power leaves the old season or the new" with scenarios {
  with_tool(() => {
    write_file("season.json", two_nights)
    write_night(three_players, level_scores)
    scenarios.check_all_or_nothing(save_command(each("Tue", "Wed")))
  })
}

test "two saves at once are as if one came after the other" with scenarios {
  with_tool(() => {
    if each(true, false) { write_file("season.json", two_nights) }
    write_night(three_players, level_scores)
    scenarios.check_concurrent(save_command("Wed"), save_command(each("Tue", "Wed", "wed", "Thu")))
  })
}
