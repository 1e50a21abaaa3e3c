test "any sheet that can be read has a line for each score" (picks: List<u8>) {
  rows = ["a,b,1", "a,b,1", ",,1", ",,", `"",,""`, " ,,", "", " ", "\u{feff}", "\"a\n\nb\",b,1"]
  var text = each("", "\u{feff}", "\n") + "name,role,score"
  for pick in picks {
    text.add("{["\n", "\r\n"][pick % 2]}{rows[Int(pick / 2) % rows.size]}")
  }

  sheet = read(text) catch _ { return }
  expect sheet.lines.all(
    line => text.lines()[line - 1].ends_with(",1") or text.lines()[line - 1] == "\"a"
  )
}
