// Reading a season, and taking turns on the bench.
import server/scenarios { CommandResult, read_file, write_file }
import ../main {
  example_night, example_scores, in_season, level_scores, one_star, refusal, run_night,
  three_players, two_nights, two_roles, with_tool,
}

test "the longest streaks sit out, and are shown" with scenarios {
  season_file = `
    [{"night": "2027-01-04", "red": ["Ann", "Bo"], "blue": ["Cy", "Di"], "out": ["Ed"]},
     {"night": "2027-01-05", "red": ["Ann", "Ed"], "blue": ["Bo", "Cy"], "out": ["Di"]},
     {"night": "2027-01-06", "red": ["Ann", "Cy"], "blue": ["Bo", "Di"], "out": ["Ed"]},
     {"night": "2027-01-07", "red": ["Cy", "Di"], "blue": ["Ed", "Gus"], "out": ["Bo"]}]
    `
  expected = """
    Red, rated 100
      player  Bo   50
      player  Flo  50

    Blue, rated 100
      player  Di  50
      player  Ed  50

    Sitting out
      Ann (streak 3)
      Cy (streak 4)

    Rating gap: 0
    Old draft's gap: 0 (not legal: it parts Bo and Flo)
    Pairs of teammates repeated from last night: 0
    In a favorite role: 4 of 4

    """
  night = `
    {"roles": {"player": 2}, "together": [["Bo", "Flo"]],
     "friends": [{"name": "Ann"}, {"name": "Bo"}, {"name": "Cy"}, {"name": "Di"}, {"name": "Ed"},
       {"name": "Flo"}]}
    `
  with_tool(() => {
    write_file("season.json", season_file)
    expect run_night(night, level_scores, in_season) == CommandResult { stdout: expected }
    expect read_file("season.json") == season_file
  })
}

test "even sides come before turns, and before avoiding a rematch" with scenarios {
  expected = """
    Red, rated 42
      player  Ann  42

    Blue, rated 42
      player  Bo  42

    Sitting out
      Cy (streak 0)

    Rating gap: 0
    Old draft's gap: 25
    Pairs of teammates repeated from last night: 0
    In a favorite role: 2 of 2

    """
  with_tool(() => {
    write_file(
      "season.json",
      `
        [{"night": "2027-01-04", "red": ["Ann"], "blue": ["Bo"], "out": ["Cy"]},
         {"night": "2027-01-05", "red": ["Bo"], "blue": ["Ann"], "out": ["Cy"]}]
        `,
    )
    expect run_night(three_players, one_star, in_season) == CommandResult { stdout: expected }
  })
}

test "avoiding a rematch comes before favorite roles" with scenarios {
  expected = """
    Red, rated 93
      tank    Ann  62
      healer  Di   31

    Blue, rated 93
      tank    Cy  31
      healer  Bo  62

    Rating gap: 0
    Old draft's gap: 18
    Pairs of teammates repeated from last night: 0
    In a favorite role: 2 of 4

    """
  sheet = "name,role,score\nAnn,tank,9\nBo,tank,5\nCy,tank,1\nDi,tank,9\n"
    + "Ann,healer,9\nBo,healer,9\nCy,healer,5\nDi,healer,1\n"
  with_tool(() => {
    write_file(
      "season.json",
      `[{"night": "2027-01-04", "red": ["Cy", "Di"], "blue": ["Ann", "Bo"], "out": []}]`,
    )
    expect run_night(two_roles, sheet, in_season) == CommandResult { stdout: expected }
  })
}

test "without --save, a season is only read" with scenarios {
  with_tool(() => {
    write_file("season.json", two_nights)
    expect run_night(three_players, level_scores, in_season).exit_code == 0
    expect read_file("season.json") == two_nights
  })
}

test "a season that's missing or wrong exits with 2, and says where" with scenarios {
  monday = `{"night": "Mon", "red": ["Ann"], "blue": ["Bo"], "out": []}`
  with_tool(() => {
    expect run_night(three_players, level_scores, in_season)
      == refusal(`"season.json": no such file or folder`)

    write_file("season.json", "[{monday}, {monday}]")
    expect run_night(three_players, level_scores, in_season)
      == refusal("season.json: there are two nights named Mon")

    write_file("season.json", "[{monday.replace("Bo", "Ann")}]")
    expect run_night(three_players, level_scores, in_season)
      == refusal("season.json: the night Mon has Ann twice")

    write_file("season.json", "[\n{monday},\n{monday.replace("out", "bench")}]")
    unknown = run_night(three_players, level_scores, in_season)
    expect unknown.exit_code == 2 and unknown.stderr.starts_with("fair-sides: season.json:3: ")
    expect unknown.stderr.contains("bench")

    write_file("season.json", "[]")
    expect run_night(example_night, example_scores, in_season)
      == refusal(`tonight.json: "last_night" can't name anyone, since the season gives last night`)
  })
}

test "last_night is refused beside a season's nights, which stay as they were" with scenarios {
  night = `
    {"roles": {"tank": 1}, "last_night": {"red": ["Ann"], "blue": ["Cy"]},
     "friends": [{"name": "Ann"}, {"name": "Bo"}, {"name": "Cy"}]}
    `
  with_tool(() => {
    write_file("season.json", two_nights)
    expect run_night(night, level_scores, in_season)
      == refusal(`tonight.json: "last_night" can't name anyone, since the season gives last night`)
    expect read_file("season.json") == two_nights
  })
}
