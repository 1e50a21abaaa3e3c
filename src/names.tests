test "spellings that differ only in case, in how an accent was typed or in hidden marks are alike" {
  (a, b) = each(
    ("Ann", "ann"),
    ("Weiß", "WEISS"),
    ("Οδυσσέας", "ΟΔΥΣΣΈΑΣ"),
    ("Işık", "IŞIK"),
    ("İpek", "ipek"),
    ("Zoë", "Zoe\u{308}"),
    ("Zoë", "ZOE\u{200b}\u{308}"),
    ("Ann", "Ann\u{200e}"),
    ("Ann", "A\tn\u{ad}n\u{feff}"),
    ("Ann", "Ann\u{fe0f}"),
  )
  expect are_alike(a, b) and are_alike(b, a)
}

test "spellings that the report could print the same are alike" {
  (a, b) = each(
    ("A\tnn", "A\u{fffd}nn"),                // anywhere
    ("Ann \u{200e}", "Ann"),                 // on a side, where names are padded
    ("A\u{200e}nn", "A\u{fffd}nn"),          // on the bench
    ("A\u{200e}\u{fffd}nn", "A\u{200e}nn"),  // one on a side, and the other on the bench
    ("Ann Marie", "Ann\u{a0}Marie"),
    ("Zoe\u{308}\u{1}\u{200b}", "Zoë\u{fffd}"),
  )
  expect are_alike(a, b) and are_alike(b, a)
}

test "any other two spellings aren't alike, and nor is a spelling alike itself" {
  (a, b) = each(
    ("Ann", "Ann"),
    ("Zoe", "Zoë"),
    ("Ann", "Anne"),
    ("Ann Marie", "AnnMarie"),
    ("Işık", "Işik"),
    ("Ann", "Ann\u{fffd}"),
    ("Bo2", "Bo²"),
    ("李雷", "李蕾"),
  )
  expect not are_alike(a, b) and not are_alike(b, a)
}
