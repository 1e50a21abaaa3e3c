// What the tests in scenes/ share. They run the real main, with the real old script, on a simulated
// machine, and each file there has one topic.
import server/scenarios { CommandResult, run_command, write_file }

pub fn with_tool(scene: fn()) { scenarios.run(main, autostart: false, scene) }

pub const both_files = "tonight.json scores.csv"

pub fn write_night(night: Str, sheet: Str) {
  write_file("tonight.json", night)
  write_file("scores.csv", sheet)
}

pub fn run_night(night: Str, sheet: Str, options: Str = "") -> CommandResult {
  write_night(night, sheet)
  run_command("{both_files} {options}")
}

pub const in_season = "--season season.json"
pub const save_as = "{in_season} --save"

pub const example_night: Str = embed "../example/tonight.json"
pub const example_scores: Str = embed "../example/scores.csv"

pub const three_players = `
  {"roles": {"player": 1}, "friends": [{"name": "Ann"}, {"name": "Bo"}, {"name": "Cy"}]}
  `

pub const two_tanks = `{"roles": {"tank": 1}, "friends": [{"name": "Ann"}, {"name": "Bo"}]}`

pub const two_roles = `
  {"roles": {"tank": 1, "healer": 1},
   "friends": [{"name": "Ann"}, {"name": "Bo"}, {"name": "Cy"}, {"name": "Di"}]}
  `

pub const two_nights = `
  [{"night": "Mon", "red": ["Ann"], "blue": ["Bo"], "out": ["Cy"]},
   {"night": "Tue", "red": ["Ann"], "blue": ["Cy"], "out": ["Bo"]}]
  `

pub const guests: List<Text> = ["Ann", "Bo", "Cy", "Di", "Ed", "Flo", "Gus", "Hal", "Ivy", "Jo"]

// As a tank, Ann is rated 69, Bo 56, Cy 44 and Di 31.
pub const tank_scores = "name,role,score\nAnn,tank,4\nBo,tank,3\nCy,tank,2\nDi,tank,1\n"

pub const one_star = "name,role,score\nAnn,player,1\nBo,player,1\nCy,player,9\n"

// Everyone has played every role, and is rated 50.
pub fn level_scores_of(names: [Text]) -> Text {
  rows = names.map(name => "{name},player,1\n{name},tank,1\n{name},healer,1\n")
  "name,role,score\n" + rows.join("")
}

pub const level_scores = level_scores_of(guests)

pub fn refusal(message: Str) -> CommandResult {
  CommandResult { exit_code: 2, stderr: "fair-sides: {message}\n" }
}

pub fn no_place(names: Str) -> Text {
  "fair-sides: {names} can't play, "
    + "because the refusals and requests to stay together leave them no place\n"
}

pub fn lowered_to(gap: Int) -> Text {
  "fair-sides: --close-enough is lowered to {gap}, which is the old draft's gap\n"
}
