// Which roles are a friend's favorites. With --close-enough 800, they count for more than the gap.
import server/scenarios { CommandResult }
import ../main { lowered_to, run_night, tank_scores, two_roles, with_tool }

test "a favorite role breaks a tie, and the first friend who plays is red" with scenarios {
  expected = """
    Red, rated 100
      tank    Bo   62
      healer  Ann  38

    Blue, rated 100
      tank    Di  38
      healer  Cy  62

    Rating gap: 0
    Old draft's gap: 62 (not legal: it doesn't cover healer for blue)
    In a favorite role: 4 of 4

    """
  night = `
    {"roles": {"tank": 1, "healer": 1},
     "friends": [{"name": "Ann", "likes": ["healer"]}, {"name": "Bo"}, {"name": "Cy"},
       {"name": "Di", "refuses": ["healer"]}]}
    `
  sheet = "name,role,score\nAnn,tank,9\nBo,tank,9\nCy,tank,1\nDi,tank,1\n"
    + "Ann,healer,1\nBo,healer,1\nCy,healer,9\nDi,healer,9\n"
  with_tool(() => {
    expect run_night(night, sheet) == CommandResult { stdout: expected }
  })
}

test "an empty list of likes changes nothing" with scenarios {
  night = `{"roles": {"tank": 1}, "friends": [{"name": "Ann"}, {"name": "Bo"}, {"name": "Cy"}]}`
  with_tool(() => {
    expect run_night(night.replace(`"Bo"`, `"Bo", "likes": []`), tank_scores)
      == run_night(night, tank_scores)
  })
}

test "an unknown role, or a favorite that's refused, exits with 2, and says whose" with scenarios {
  (wishes, message) = each(
    (`"likes": ["tnak"]`, "Ann likes tnak, which isn't one of the roles"),
    (`"likes": ["tank"], "refuses": ["tnak"]`, "Ann refuses tnak, which isn't one of the roles"),
    (`"likes": ["tank"], "refuses": ["tank"]`, "Ann both likes and refuses tank"),
  )
  night = `{"roles": {"tank": 1}, "friends": [{"name": "Ann", WISHES}, {"name": "Bo"}]}`
  with_tool(() => {
    result = run_night(night.replace("WISHES", wishes), tank_scores)
    expect result.exit_code == 2 and result.stdout == ""
    expect result.stderr.replace("\"", "") == "fair-sides: tonight.json: {message}\n"
  })
}

test "a role that I've never played isn't my favorite" with scenarios {
  sheet = "name,role,score\nAnn,tank,1\nBo,tank,9\nCy,tank,2\nDi,tank,8\nBo,healer,5\nDi,healer,5\n"
  with_tool(() => {
    expect run_night(two_roles, sheet, "--close-enough 800").stdout
      .ends_with("favorite role: 2 of 4\n")
  })
}

test "we get the roles that we've played, even if others are rated higher" with scenarios {
  sheet = "name,role,score\nAnn,tank,1\nBo,tank,8\nCy,tank,2\nDi,tank,9\nBo,healer,5\nDi,healer,4\n"
    + "Gus,healer,1\nGus,healer,2\nGus,healer,3\n"
  expected = """
    Red, rated 101
      tank    Ann  31
      healer  Bo   70

    Blue, rated 104
      tank    Cy  44
      healer  Di  60

    Rating gap: 3
    Old draft's gap: 5
    In a favorite role: 3 of 4

    """
  with_tool(() => {
    expect run_night(two_roles, sheet, "--close-enough 800")
      == CommandResult { stdout: expected, stderr: lowered_to(5) }
  })
}

test "a role that I list counts unplayed, and so does any if I've played none" with scenarios {
  night = `
    {"roles": {"tank": 1, "healer": 1}, "together": [["Ann", "Bo"]],
     "friends": [{"name": "Ann", "likes": ["healer"]}, {"name": "Bo"}, {"name": "Cy"},
       {"name": "Di"}]}
    `
  expected = """
    Red, rated 88
      tank    Bo   38
      healer  Ann  50

    Blue, rated 88
      tank    Di  50
      healer  Cy  38

    Rating gap: 0
    Old draft's gap: 12 (not legal: it parts Ann and Bo)
    In a favorite role: 4 of 4

    """
  sheet = "name,role,score\nAnn,tank,9\nBo,tank,1\nCy,healer,1\nGus,healer,9\n"
  with_tool(() => {
    expect run_night(night, sheet, "--close-enough 800") == CommandResult {
      stdout: expected,
      stderr: "fair-sides: no past scores for Di, so those ratings are a guess\n",
    }
  })
}
