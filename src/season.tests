import random
import ./night { Role }

const guests: List<Text> = ["Ann", "Bo", "Cy", "Di", "Ed", "Flo"]

const six = Night {
  roles: [Role { name: "tank", seats: 2 }],
  friends: List.filled_by(6, id => Friend { name: guests[id], party: id }),
}

const four_nights = `
  [
    {"night": "Mon", "red": ["Ann", "Bo"], "blue": ["Cy", "Di"], "out": ["Ed"]},
    {"night": "Tue", "red": ["Ann", "Ed"], "blue": ["Bo", "Cy"], "out": ["Di"]},
    {"night": "Wed", "red": ["Ann", "Cy"], "blue": ["Bo", "Di"], "out": ["Ed"]},
    {"night": "Thu", "red": ["Cy", "Di"], "blue": ["Ed", "Gus"], "out": ["Bo"]}
  ]
  `

fn read_with(part: Str, replacement: Str) -> List<Record> {
  read(four_nights.replace(part, replacement), six.friends)
}

test "a season gives each friend a streak, and their side on its last night" {
  friends = apply(read(four_nights, six.friends), six).friends
  expect friends.map(friend => friend.streak) == [3, 0, 4, 2, 1, 0]
  expect friends.map(friend => friend.last_side) == [none, none, :red, :red, :blue, none]
}

test "an empty season gives nobody a streak or a side" {
  expect apply(read("[]", six.friends), six) == Night { ..six, has_season: true }
}

type Turn = red | blue | out | missed

test "a streak grows with each game, starts again on the bench, and skips a missed night" (
  turns: List<Turn>,
) {
  var nights = List<Record>(), streak = 0
  for at, turn in turns {
    var record = Record { night: "{at}", red: ["Anne"], blue: [], out: ["Bo"] }
    match turn {
      :red => record.red.push("Ann")
      :blue => record.blue.push("Ann")
      :out => record.out.push("Ann")
      :missed => {}
    }

    streak = if turn == :out { 0 } else { streak + Int(turn != :missed) }
    nights.push(record)
  }

  expect apply(nights, six).friends[0].streak == streak
}

test "a missing or unknown field is refused, and so is a blank or untidy name" {
  (part, replacement) = each(
    (`, "out": ["Di"]`, ""),
    (`"night": "Tue", `, ""),
    (`"out": ["Di"]`, `"out": null`),
    (`"out": ["Di"]`, `"out": ["Di"], "note": "fun"`),
    (`"out": ["Di"]`, `"out": ["Di "]`),
    (`"out": ["Di"]`, `"out": ["\u200e"]`),
    ("Tue", " "),
  )
  expect read_with(part, replacement) fails json.Error { .. }
}

test "two nights can't have one name" {
  expect read_with("Wed", "Mon") fails Problem.night_twice("Mon")
  expect read_with("Wed", "mon").size == 4
}

test "nobody is twice in one night, even in one list, or if they haven't come tonight" {
  name = each("Cy", "Ed", "Bo", "Gus")
  expect read_with(
    `"out": ["Bo"]`,
    `"out": ["Bo", "X"]`.replace("X", name),
  ) fails Problem.friend_twice("Thu", name)
}

test "a name that's alike a friend's is refused, in any night and any list" {
  expect read_with(`["Di"]`, `["di"]`) fails Problem.misspelled("Tue", "di", "Di")
  expect read_with(`["Cy", "Di"]`, `["CY", "di"]`) fails Problem.misspelled("Mon", "CY", "Cy")
  expect read_with(`["Ann", "Cy"]`, `["Ann\u200e"]`) fails Problem.misspelled(
    "Wed",
    "Ann\u{200e}",
    "Ann",
  )
  expect read_with(`"Gus"`, `"Gus", "gus", "Anne"`).size == 4
}

const places: List<Place> = [
  :plays(:blue, 0),
  :sits_out,
  :plays(:red, 0),
  :plays(:blue, 0),
  :plays(:red, 0),
  :sits_out,
]

test "a night's record has each list in the order of tonight's friends" {
  expect text([Record.of("Fri", six, places)])
    == "[\n  "
      + `{"night":"Fri","red":["Cy","Ed"],"blue":["Ann","Di"],"out":["Bo","Flo"]}`
      + "\n]\n"
}

test "a new night is added, the last is replaced, and an earlier one can't be redone" {
  nights = read(four_nights, six.friends)
  (friday, thursday) = (Record.of("Fri", six, places), Record.of("Thu", six, places))
  expect with_night([], friday) == [friday]
  expect with_night(nights, friday) == nights + [friday]
  expect with_night(nights, thursday) == nights[..3] + [thursday]

  name = each("Mon", "Tue", "Wed")
  expect with_night(nights, Record.of(name, six, places)) fails Problem.not_the_last(name)
}

// Each row has ways to write one night's name, and no two rows are the same night.
const spellings: List<List<Text>> = [
  ["Mon", "mon", "MON", "Mo\u{200b}n"],
  ["Mon 2", "mon\u{a0}2"],
  ["Mon2"],
  ["Fête", "Fe\u{302}te", "FÊTE"],
  ["Fete"],
]

const paddings: List<Text> = ["", "", "", " ", "  ", "\t", "\n", "\u{a0}", "\u{3000}", "\u{1f}"]

test "however a night's name is written, it's in the season once" (seed: u64) {
  var rng = random.new(seed), nights = List<Record>(), saved_as = Map<Int, Text>()
  for _ in 0..12 {
    night = rng.below(spellings.size)
    name = paddings[rng.below(paddings.size)]
      + spellings[night][rng.below(spellings[night].size)]
      + paddings[rng.below(paddings.size)]
    nights = with_night(nights, Record.of(name, six, places)) catch _ { nights }
    _ = saved_as.get_or_insert(night, name)
    expect nights.map(record => "{record.night}") == saved_as.values()
  }
}

test "a season's file reads back as the same nights, whatever their names" (nights: List<Record>) {
  expect json.decode_strict<List<Record>>(text(nights)) == nights
}
