// Reads past scores, which are a CSV file with a row for each friend in each game.
import csv
import ./names { are_alike, is_blank, near_misses }
import ./night { Friend, Night, Role, RoleId, max_side_size }

// A game's own units, where more is better.
pub type Points = F64 where it.is_finite(), "has to be a finite number"

pub data Score { name: Text, role: Text, score: Points }
Score is csv.Csv

// The scores, and the line of the file on which each one starts.
pub data Sheet { rows: List<Score>, lines: List<Size> } where rows.size == lines.size

pub fn read(text: Str) -> Sheet {
  // `trim_cells` tidies the header too, but only knows spaces and tabs.
  rows = csv.decode<Score>(text, ',', csv.RecordOptions { trim_cells: true })
  Sheet {
    rows: rows.map(row => Score { ..row, name: names.trim(row.name), role: names.trim(row.role) }),
    lines: row_lines(text),
  }
}

// `csv.decode` gives no line numbers. This skips the rows that it does, whose cells are all empty.
fn row_lines(text: Str) -> List<Size> {
  var reader = csv.named_reader(text, ','), lines = List<Size>()
  while reader.next() {
    if reader.row.any(cell => not cell.is_empty()) { lines.push(reader.line) }
  }

  lines
}

// The night has just gained the roles that each friend has a score in, under tonight's spellings.
pub spec fn is_scored(after: Night, before: Night, past: [Score]) -> Bool {
  Night { ..before, friends: after.friends } == after
    and after.friends.size == before.friends.size
    and every id, friend in after.friends {
      Friend { ..before.friends[id], played: friend.played } == friend
        and are_played(friend.played, friend.name, after.roles, past)
    }
}

spec fn are_played(played: [RoleId], name: Str, roles: [Role], past: [Score]) -> Bool {
  (every id in played { id < roles.size }) and every id, role in roles {
    played.has(id) == any row in past { row.name == name and row.role == role.name }
  }
}

pub fn apply(past: [Score], night: Night) -> Night {
  claim is_scored(result, night, past)

  friends = night.friends.map(friend => Friend {
    ..friend,
    played: roles_played(friend.name, night.roles, past),
  })

  Night { ..night, friends }
}

fn roles_played(name: Str, roles: [Role], past: [Score]) -> List<RoleId> {
  require roles.size <= max_side_size
  claim are_played(result, name, roles, past)

  var played = List<RoleId>()
  for row in past {
    if row.name != name { continue }
    for id, role in roles {
      if row.role == role.name { played.push_unique(id) }
    }
  }

  played
}

pub type Column = name | role

// Games that don't count for tonight's spelling of a name or a role, though theirs is alike it.
pub data Uncounted { column: Column, written: Text, line: Size, meant: List<Text> }

spec fn lists(found: [Uncounted], column: Column, written: Text, meant: Text) -> Bool {
  any each in found {
    each.column == column and each.written == written and each.meant.has(meant)
  }
}

pub fn uncounted(night: Night, sheet: Sheet) -> List<Uncounted> {
  // No near miss of a friend or a role is left out.
  claim every row in sheet.rows {
    every friend in night.friends {
      if are_alike(row.name, friend.name) { lists(result, :name, row.name, friend.name) }
    }
  }

  claim every row in sheet.rows {
    every role in night.roles {
      if are_alike(row.role, role.name) { lists(result, :role, row.role, role.name) }
    }
  }

  sheet.uncounted_in(
    :name,
    sheet.rows.map(row => row.name),
    night.friends.map(friend => friend.name),
  ) + sheet.uncounted_in(:role, sheet.rows.map(row => row.role), night.roles.map(role => role.name))
}

fn Sheet.uncounted_in(self, column: Column, cells: [Text], known: [Text]) -> List<Uncounted> {
  require cells.size == @lines.size
  claim every cell in cells {
    every name in known {
      if are_alike(cell, name) { lists(result, column, cell, name) }
    }
  }

  near_misses(cells, known).map(miss => Uncounted {
    column,
    written: miss.written,
    line: @lines[miss.at],
    meant: miss.meant,
  })
}

// The lines of the rows that have nothing visible in their name or their role.
pub fn blank_lines(sheet: Sheet) -> List<Size> {
  var lines = List<Size>()
  for at, row in sheet.rows {
    if is_blank(row.name) or is_blank(row.role) { lines.push(sheet.lines[at]) }
  }

  lines
}

// Tonight's friends and roles that no score mentions, because they're new or spelled another way.
pub fn never_scored(night: Night, past: [Score]) -> List<Text> {
  friends = night.friends.filter(friend => not past.any(row => row.name == friend.name))
  roles = night.roles.filter(role => not past.any(row => row.role == role.name))
  friends.map(friend => friend.name) + roles.map(role => role.name)
}

test "columns are found by name, and others are skipped" {
  expect read("date,role,name,score\n2027-01-05,tank, Ann ,-1.5\n").rows
    == [Score { name: "Ann", role: "tank", score: -1.5 }]
  expect read("name,role,score\n").rows.is_empty()
}

test "a score that can't be ranked is refused, with its line" {
  expect read(
    "name,role,score\nAnn,tank,1\nBo,tank,{each("", "lots", "NaN", "inf", "1e999")}\n"
  ) fails csv.RecordError { line: 3, .. }
}
