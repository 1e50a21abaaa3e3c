// The report on a plain night, with no season, likes or options.
import server/scenarios { CommandResult }
import ../main { example_night, example_scores, run_night, tank_scores, with_tool }

test "the example night" with scenarios {
  expected = """
    Red, rated 214
      tank    Di   50
      damage  Bo   39
      damage  Flo  78
      healer  Gus  47

    Blue, rated 214
      tank    Ivy  50
      damage  Ann  39
      damage  Ed   50
      healer  Hal  75

    Sitting out
      Cy

    Rating gap: 0
    Old draft's gap: 15
    Pairs of teammates repeated from last night: 3

    """
  with_tool(() => {
    expect run_night(example_night, example_scores) == CommandResult { stdout: expected }
  })
}

test "an old draft that parts friends is called illegal" with scenarios {
  expected = """
    Red, rated 125
      tank  Ann  69
      tank  Bo   56

    Blue, rated 75
      tank  Cy  44
      tank  Di  31

    Rating gap: 50
    Old draft's gap: 26 (not legal: it parts Ann and Bo)

    """
  night = `
    {"roles": {"tank": 2}, "together": [["Ann", "Bo"]],
     "friends": [{"name": "Ann"}, {"name": "Bo"}, {"name": "Cy"}, {"name": "Di"}]}
    `
  with_tool(() => {
    expect run_night(night, tank_scores) == CommandResult { stdout: expected }
  })
}

test "an old draft that uses up the healers is called illegal" with scenarios {
  night = `
    {"roles": {"tank": 1, "healer": 1},
     "friends": [{"name": "Ann"}, {"name": "Bo"},
       {"name": "Cy", "refuses": ["healer"]}, {"name": "Di", "refuses": ["healer"]}]}
    `
  with_tool(() => {
    result = run_night(night, tank_scores)
    expect result.exit_code == 0
    expect result.stdout.ends_with(
      "Rating gap: 13\nOld draft's gap: 13 (not legal: it doesn't cover healer for red)\n"
    )
  })
}

test "with one on a side, last night's two don't meet again if others are as even" with scenarios {
  (red, blue) = each(("Ann", "Bo"), ("Bo", "Ann"), ("Bo", "Cy"), ("Cy", "Bo"))
  night = `
    {"roles": {"tank": 1}, "last_night": {"red": ["RED"], "blue": ["BLUE"]},
     "friends": [{"name": "Ann"}, {"name": "Bo"}, {"name": "Cy"}]}
    `
  with_tool(() => {
    // Ann is rated 67, Bo 50 and Cy 33, so Bo is an equally good match for either.
    sheet = "name,role,score\nAnn,tank,3\nBo,tank,2\nCy,tank,1\n"
    report = run_night(night.replace("RED", red).replace("BLUE", blue), sheet).stdout
    benched = if red == "Bo" { blue } else { red }
    expect report.contains("Sitting out\n  {benched}\n\nRating gap: 17\n")
  })
}

test "the report counts repeated pairs, and last night may name someone who's away" with scenarios {
  night = `
    {"roles": {"player": 2}, "together": [["Bo", "Cy"]],
     "last_night": {"red": ["Ann", "Di", "Gus"], "blue": ["Bo", "Cy", "Ed"]},
     "friends": [{"name": "Ann"}, {"name": "Bo"}, {"name": "Cy"}, {"name": "Di"}, {"name": "Ed"}]}
    `
  sheet = "name,role,score\nAnn,player,9\nBo,player,9\nCy,player,1\nDi,player,1\nEd,player,1\n"
  expected = """
    Red, rated 105
      player  Ann  65
      player  Ed   40

    Blue, rated 105
      player  Bo  65
      player  Cy  40

    Sitting out
      Di

    Rating gap: 0
    Old draft's gap: 0 (not legal: it parts Bo and Cy)
    Pairs of teammates repeated from last night: 1

    """
  with_tool(() => {
    expect run_night(night, sheet) == CommandResult { stdout: expected }
  })
}
