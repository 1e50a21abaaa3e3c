// What --close-enough changes, and when it's lowered.
import server/scenarios { CommandResult, read_file, write_file }
import ../main { in_season, lowered_to, one_star, run_night, three_players, two_roles, with_tool }

test "--close-enough takes just a whole number from 0 to 800" with scenarios {
  value = each("2.5", "-1", "801", "ten", "''", "1e2", "99999999999999999999", "")
  with_tool(() => {
    result = run_night(three_players, one_star, "--close-enough {value}")
    expect result.exit_code == 2 and result.stdout == ""
    expect result.stderr.lines()[0].contains("--close-enough")
  })
}

test "a gap that's just close enough buys favorite roles" with scenarios {
  sheet = "name,role,score\nAnn,tank,4\nBo,tank,3\nCy,tank,9\nDi,tank,8\n"
    + "Ann,healer,2\nBo,healer,2\nCy,healer,6\nDi,healer,9\n"
  pleased = """
    Red, rated 113
      tank    Ann  44
      healer  Di   69

    Blue, rated 107
      tank    Cy  69
      healer  Bo  38

    Rating gap: 6
    Old draft's gap: 7
    In a favorite role: 4 of 4

    """
  level = """
    Red, rated 100
      tank    Ann  44
      healer  Cy   56

    Blue, rated 100
      tank    Bo  31
      healer  Di  69

    Rating gap: 0
    Old draft's gap: 7
    In a favorite role: 2 of 4

    """
  with_tool(() => {
    expect run_night(two_roles, sheet, "--close-enough 6") == CommandResult { stdout: pleased }
    expect run_night(two_roles, sheet, "--close-enough {each("5", "0")}")
      == CommandResult { stdout: level }
  })
}

test "a gap that's close enough lets us take turns, and isn't saved" with scenarios {
  first = """
    Red, rated 42
      player  Bo  42

    Blue, rated 67
      player  Cy  67

    Sitting out
      Ann (streak 2)

    Rating gap: 25
    Old draft's gap: 25
    Pairs of teammates repeated from last night: 0
    In a favorite role: 2 of 2

    """
  next = """
    Red, rated 42
      player  Ann  42

    Blue, rated 67
      player  Cy  67

    Sitting out
      Bo (streak 2)

    Rating gap: 25
    Old draft's gap: 25
    Pairs of teammates repeated from last night: 0
    In a favorite role: 2 of 2

    """
  with_tool(() => {
    write_file(
      "season.json",
      `
        [{"night": "2027-01-04", "red": ["Ann"], "blue": ["Di"], "out": ["Cy"]},
         {"night": "2027-01-05", "red": ["Ann"], "blue": ["Bo"], "out": ["Cy"]}]
        `,
    )
    options = "--close-enough 25 {in_season}"
    expect run_night(three_players, one_star, "{options} --save 2027-01-06")
      == CommandResult { stdout: first }
    saved = read_file("season.json") else panic("it was just saved")
    expect saved.ends_with(
      `{"night":"2027-01-06","red":["Bo"],"blue":["Cy"],"out":["Ann"]}` + "\n]\n"
    )
    expect run_night(three_players, one_star, "{options} --save 2027-01-06").stdout == first
    expect run_night(three_players, one_star, options) == CommandResult { stdout: next }
    expect run_night(three_players, one_star, in_season).stdout.contains("Rating gap: 0\n")
  })
}

test "a gap that's close enough avoids last night's teams" with scenarios {
  night = `
    {"roles": {"player": 2}, "last_night": {"red": ["Ann", "Di"], "blue": ["Bo", "Cy"]},
     "friends": [{"name": "Ann"}, {"name": "Bo"}, {"name": "Cy"}, {"name": "Di"}]}
    `
  expected = """
    Red, rated 113
      player  Ann  69
      player  Cy   44

    Blue, rated 87
      player  Bo  56
      player  Di  31

    Rating gap: 26
    Old draft's gap: 26
    Pairs of teammates repeated from last night: 0
    In a favorite role: 4 of 4

    """
  sheet = "name,role,score\nAnn,player,9\nBo,player,7\nCy,player,5\nDi,player,1\n"
  with_tool(() => {
    expect run_night(night, sheet, "--close-enough 26") == CommandResult { stdout: expected }
  })
}

test "if no gap is close enough, the narrowest wins" with scenarios {
  night = `
    {"roles": {"tank": 1, "healer": 1},
     "friends": [{"name": "Ann", "likes": ["healer"]}, {"name": "Bo", "likes": ["tank"]},
       {"name": "Cy"}, {"name": "Di"}]}
    `
  sheet = "name,role,score\nAnn,tank,2\nBo,tank,4\nCy,tank,2\nDi,tank,4\n"
    + "Ann,healer,5\nBo,healer,5\nCy,healer,3\nDi,healer,2\n"
  expected = """
    Red, rated 100
      tank    Ann  38
      healer  Bo   62

    Blue, rated 106
      tank    Di  62
      healer  Cy  44

    Rating gap: 6
    Old draft's gap: 18
    In a favorite role: 2 of 4

    """
  with_tool(() => {
    expect run_night(night, sheet, "--close-enough 5") == CommandResult { stdout: expected }
  })
}

test "if every gap is close enough, the narrowest breaks the last tie" with scenarios {
  night = `
    {"roles": {"player": 2}, "together": [["Ann", "Ed"]],
     "friends": [{"name": "Ann"}, {"name": "Bo"}, {"name": "Cy"}, {"name": "Di"}, {"name": "Ed"}]}
    `
  sheet = "name,role,score\nAnn,player,9\nBo,player,7\nCy,player,1\nDi,player,8\nEd,player,4\n"
  expected = """
    Red, rated 110
      player  Ann  70
      player  Ed   40

    Blue, rated 110
      player  Bo  50
      player  Di  60

    Sitting out
      Cy

    Rating gap: 0
    Old draft's gap: 20 (not legal: it parts Ann and Ed)
    In a favorite role: 4 of 4

    """
  with_tool(() => {
    expect run_night(night, sheet, "--close-enough 800") == CommandResult { stdout: expected }
  })
}

test "we're told when the old draft takes away our turns" with scenarios {
  expected = """
    Red, rated 58
      player  Ann  58

    Blue, rated 58
      player  Bo  58

    Sitting out
      Cy (streak 0)

    Rating gap: 0
    Old draft's gap: 0
    Pairs of teammates repeated from last night: 0
    In a favorite role: 2 of 2

    """
  sheet = "name,role,score\nAnn,player,2\nBo,player,2\nCy,player,1\n"
  with_tool(() => {
    write_file("season.json", `[{"night": "Mon", "red": ["Ann"], "blue": ["Bo"], "out": ["Cy"]}]`)
    expect run_night(three_players, sheet, "--close-enough {each(30, 800)} {in_season}")
      == CommandResult { stdout: expected, stderr: lowered_to(0) }
  })
}

test "we're told that --close-enough is lowered even if the lineup is the same" with scenarios {
  with_tool(() => {
    at_the_gap = run_night(three_players, one_star, "--close-enough 25")
    expect at_the_gap.stdout.contains("Rating gap: 0\nOld draft's gap: 25\n")
    expect at_the_gap.stderr == ""
    expect run_night(three_players, one_star, "--close-enough 26")
      == CommandResult { stdout: at_the_gap.stdout, stderr: lowered_to(25) }
  })
}
