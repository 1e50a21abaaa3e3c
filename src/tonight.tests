const whole_file = `
  {
    "roles": {"tank": 1, "damage": 2},
    "friends": [
      {"name": "Ann", "refuses": ["damage"]}, {"name": "Bo"}, {"name": "Cy"}, {"name": "Di"}
    ],
    "together": [["Bo", "Di"], [], ["Di", "Ann"]],
    "last_night": {"red": ["Cy", "Gone"], "blue": ["Ann"]}
  }
  `

fn read_with(part: Str, replacement: Str) -> Night { read(whole_file.replace(part, replacement)) }

test "names become roles, parties and last night's sides" {
  expect read(whole_file) == Night {
    roles: [Role { name: "tank", seats: 1 }, Role { name: "damage", seats: 2 }],
    friends: [
      Friend { name: "Ann", refused: [1], party: 1, last_side: :blue },
      Friend { name: "Bo", party: 1 },
      Friend { name: "Cy", party: 2, last_side: :red },
      Friend { name: "Di", party: 1 },
    ],
  }
}

test "long lists of wishes are kept to their ends" {
  night = read(`
    {
      "roles": {"a": 1, "b": 1, "c": 1, "d": 1, "e": 1, "f": 1, "g": 1, "h": 1},
      "friends": [
        {"name": "Ann", "refuses": ["h", "g", "f", "e", "d", "c", "c", "b", "a"]},
        {"name": "Bo"}, {"name": "Cy"}, {"name": "Di"}, {"name": "Ed"}, {"name": "Flo"}
      ],
      "together": [["Flo", "Ann", "Bo", "Bo", "Ed"], ["Cy"]]
    }
    `)
  expect night.friends[0].refused == [7, 6, 5, 4, 3, 2, 2, 1, 0]
  expect night.friends.map(friend => friend.party) == [5, 5, 2, 3, 5, 5]
}

test "a misspelled wish is refused, and not ignored" {
  expect read_with(`["damage"]`, `["dmg"]`) fails Problem.unknown_role("Ann", :refuses, "dmg")
  expect read_with(`["Bo", "Di"]`, `["Bo", "di"]`) fails Problem.unknown_friend("di")
  expect read_with("refuses", "refuse") fails json.Error { .. }
  expect read_with("together", "togther") fails json.Error { .. }
}

test "a friend may like any roles that they haven't refused" {
  night = read_with(`"name": "Bo"`, `"name": "Bo", "likes": ["damage", "tank", "damage"]`)
  expect night.friends.map(friend => friend.liked) == [[], [1, 0, 1], [], []]
  expect read_with(`"name": "Bo"`, `"name": "Bo", "likes": []`) == read(whole_file)
}

test "liking a role that's unknown, or that the same friend refuses, is an error" {
  expect read_with(`"refuses"`, `"likes": ["tank", "Tank"], "refuses"`) fails Problem.unknown_role(
    "Ann",
    :likes,
    "Tank",
  )
  expect read_with(
    `"refuses"`,
    `"likes": ["tank", "damage"], "refuses"`,
  ) fails Problem.refused_favorite("Ann", "damage")
}

test "the first mistake in a friend's likes is the one that's given" {
  expect read_with(
    `"refuses"`,
    `"likes": ["damage", "Tank"], "refuses"`,
  ) fails Problem.refused_favorite("Ann", "damage")
}

test "a name means one friend, or one role" {
  expect read_with(`"name": "Cy"`, `"name": "Bo"`) fails Problem.listed_twice("Bo")
  expect read_with(`"name": "Cy"`, each(`"name": ""`, `"name": "Cy "`)) fails json.Error { .. }
  expect read_with(`"name": "Cy"`, `"name": "Cy\u00a0"`) fails json.Error { .. }
  expect read_with("Gone", "Ann") fails Problem.on_both_sides("Ann")
  expect read_with(`"damage": 2`, `"tank": 2`) fails json.Error { .. }
}

test "two friends or two roles that are alike are refused, with both spellings" {
  expect read_with(`{"name": "Di"}`, `{"name": "Di"}, {"name": "BO"}`) fails Problem.friends_alike(
    "Bo",
    "BO",
  )
  expect read_with(`"damage": 2`, `"damage": 2, "Tank": 1`) fails Problem.roles_alike(
    "tank",
    "Tank",
  )
}

test "a visible name may hold a direction mark, or be alike a role" {
  name = each("\u{5d3}\u{5df}\u{200f}", "\u{200e}Cy", "Tank")
  expect read_with("Cy", name).friends[2].name == name
}

test "with a season, last night's sides can be there, but can't name anyone" {
  sides = `"red": ["Cy", "Gone"], "blue": ["Ann"]`
  named = each(sides, `"red": ["Gone"], "blue": []`, `"red": [], "blue": ["Gone"]`)
  expect read(whole_file.replace(sides, named), has_season: true) fails Problem.two_last_nights
  expect read(whole_file.replace(sides, `"red": [], "blue": []`), has_season: true).has_season
}

test "a stray space doesn't take a friend off last night's side" {
  expect read_with(`["Cy", "Gone"]`, `["Cy ", "Gone"]`) fails json.Error { .. }
}

test "the first near miss in last night's sides is refused, red before blue" {
  sides = `"red": ["Cy", "Gone"], "blue": ["Ann"]`
  expect read_with(
    sides,
    `"blue": ["ann"], "red": ["Bo", "DI", "cy"]`,
  ) fails Problem.misspelled_last_night("DI", "Di")
  expect read_with(
    sides,
    `"red": ["Ann"], "blue": ["Bo", "Ann\u200e"]`,
  ) fails Problem.misspelled_last_night("Ann\u{200e}", "Ann")
}

test "any other name in last night's sides is someone who hasn't come" {
  expect read_with(`"Gone"`, each(`"Anne"`, `"Dí"`, `"Gone", "gone"`, `"Tank"`)) == read(whole_file)
}

// No friend or role has such a name, so accepting one could only lose what the file says of them.
test "a space at one end of any quoted word in the file is refused" {
  var pieces = whole_file.split('"').map(piece => "{piece}")
  at = 2 * each(0..pieces.size / 2) + 1
  space = each(" ", `\t`, "\u{a0}", "\u{3000}")
  pieces[at] = each(space + pieces[at], pieces[at] + space)
  expect read(pieces.join("\"")) fails _
}

test "a name with nothing visible in it is refused as blank, wherever it is in the file" {
  name = each(`"tank"`, `"damage"]`, `"Ann",`, `"Di"]`, `"Gone"`, `"Ann"]}`)
  unseen = each(`\u200e`, `\u0001`, `\u200b \u2060`, `\u3164`, `\ufe0f`, `\u2800`, " ", "")
  _ = read_with(name, "\"{unseen}\"{name.cut_last('"').1 else ""}") catch e {
    expect "{e}".contains("blank")
    return
  }

  panic("it was accepted")
}

test "a side has one to eight seats" {
  expect read_with(`"tank": 1, "damage": 2`, "") fails Problem.no_roles
  expect read_with(`"tank": 1`, `"tank": 0`) fails json.Error { .. }
  expect read_with(`"tank": 1`, `"tank": 6`).side_size() == 8
  expect read_with(`"tank": 1`, `"tank": 7`) fails Problem.side_too_large(9)
}

fn read_with_more_friends(count: Size) -> Night {
  entries = List.filled_by(count, n => "\{\"name\": \"{n}\"}, ")
  read_with(`"friends": [`, `"friends": [` + entries.join(""))
}

test "up to sixteen friends can come" {
  expect read_with_more_friends(12).friends.size == 16
  expect read_with_more_friends(13) fails Problem.too_many_friends(17)
}

test "a damaged file is read or refused, and never panics" (position: u16, new_byte: u8?) {
  var source = copy whole_file.bytes
  at = Int(position) % source.size
  if new_byte is some(byte) { source[at] = byte } else { _ = source.remove(at) }
  _ = read(source) catch _ { return }
}
