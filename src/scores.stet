// Reads past scores, which are a CSV file with a row for each friend in each game.
import csv
import ./names
import ./night { Night }

// A game's own units, where more is better.
pub type Points = F64 where it.is_finite(), "has to be a finite number"

pub data Score { name: Text, role: Text, score: Points }
Score is csv.Csv

pub fn read(text: Str) -> List<Score> {
  // `trim_cells` tidies the header too, but only knows spaces and tabs.
  rows = csv.decode<Score>(text, ',', csv.RecordOptions { trim_cells: true })
  rows.map(row => Score { ..row, name: names.trim(row.name), role: names.trim(row.role) })
}

// Tonight's friends and roles that no score mentions, because they're new or spelled another way.
pub fn never_scored(night: Night, past: [Score]) -> List<Text> {
  friends = night.friends.filter(friend => not past.any(row => row.name == friend.name))
  roles = night.roles.filter(role => not past.any(row => row.role == role.name))
  friends.map(friend => friend.name) + roles.map(role => role.name)
}

test "columns are found by name, and others are skipped" {
  expect read("date,role,name,score\n2027-01-05,tank, Ann ,-1.5\n")
    == [Score { name: "Ann", role: "tank", score: -1.5 }]
  expect read("name,role,score\n").is_empty()
}

test "a score that can't be ranked is refused, with its line" {
  expect read(
    "name,role,score\nAnn,tank,1\nBo,tank,{each("", "lots", "NaN", "inf", "1e999")}\n"
  ) fails csv.RecordError { line: 3, .. }
}
