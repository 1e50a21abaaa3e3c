// The order of the warnings, and which of them a run that fails still gives. Each one's own tests
// are with its topic.
import server/scenarios
import ../main { run_night, save_as, with_tool }

const crowded_night = `
  {"roles": {"tank": 1}, "together": [["Cy", "Di"]],
   "friends": [{"name": "Ann"}, {"name": "Bo"}, {"name": "Cy"}, {"name": "Di"},
     {"name": "Ed", "refuses": ["tank"]}]}
  `

const untidy_scores =
  "name,role,score\nAnn,tank,9\nBo,tank,9\nCy,tank,1\nDi,tank,1\ned,tank,1\n,tank,1\n"

const about_scores: List<Text> = [
  "fair-sides: no past scores for Ed, so those ratings are a guess",
  "fair-sides: the scores have the name \"ed\", first on line 6, "
    + "and those games aren't counted for \"Ed\"",
  "fair-sides: the scores have 1 row with a blank name or role, first on line 7, "
    + "and those games aren't counted for anyone",
]

const about_lineup: List<Text> = [
  "fair-sides: \"Cy\" and \"Di\" sit out, because they asked to stay together "
    + "and a side has only 1 seat",
  "fair-sides: \"Ed\" can't play, "
    + "because the refusals and requests to stay together leave them no place",
  "fair-sides: --close-enough is lowered to 0, which is the old draft's gap",
]

test "we hear of the scores, then of the save, and then of the lineup" with scenarios {
  about_saves: List<Text> = [
    "fair-sides: season.json wasn't there, so it's a new season",
    "fair-sides: the night \"last Mon\" was already saved, so it's redone and replaced",
  ]
  with_tool(() => {
    for about_save in about_saves {
      result = run_night(crowded_night, untidy_scores, "--close-enough 9 {save_as} 'last Mon'")
      expect result.exit_code == 0
      expect result.stderr == (about_scores + [about_save] + about_lineup).join("\n") + "\n"
    }
  })
}

test "with no lineup, we only hear of the scores" with scenarios {
  night = crowded_night.replace(`"tank": 1`, `"tank": 3`)
  with_tool(() => {
    result = run_night(night, untidy_scores, "--close-enough 9 {save_as} Mon")
    expect result.stderr
      == about_scores.join("\n")
        + "\nfair-sides: no lineup: the roles need 6 friends, but there are 5\n"
  })
}
