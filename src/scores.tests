test "any sheet that can be read has a line for each score" (picks: List<u8>) {
  rows = ["a,b,1", "a,b,1", ",,1", ",,", `"",,""`, " ,,", "", " ", "\u{feff}", "\"a\n\nb\",b,1"]
  var text = each("", "\u{feff}", "\n") + "name,role,score"
  for pick in picks {
    text.add("{["\n", "\r\n"][pick % 2]}{rows[Int(pick / 2) % rows.size]}")
  }

  sheet = read(text) catch _ { return }
  expect sheet.lines.all(
    line => text.lines()[line - 1].ends_with(",1") or text.lines()[line - 1] == "\"a"
  )
}

test "a friend has played just the roles that they have a score in, under tonight's spellings" {
  night = Night {
    roles: [Role { name: "tank", seats: 1 }, Role { name: "healer", seats: 1 }],
    friends: ["Ann", "Bo", "Cy"].map(name => Friend { name, party: 0 }),
  }

  sheet = read(
    "name,role,score\nAnn,healer,1\n Ann , tank ,0\nAnn,healer,2\n"
      + "Bo,healer,1\nBo,Tank,1\nBo,scout,1\ncy,tank,1\n"
  )
  expect apply(sheet.rows, night).friends.map(friend => friend.played.sorted()) == [[0, 1], [1], []]
}
