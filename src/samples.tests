// Generated nights of every size, for the tests of several modules.
import random
import ./balance { Rating, Ratings }
import ./night { Friend, Night, Role, RoleId }

// Some of these differ only by case or an accent, contain each other, or look like the report's own
// words.
const names: List<Text> = [
  "Ann",
  "ann",
  "Anna",
  "Ann Marie",
  "Zoë",
  "Zoe",
  "李雷",
  "42",
  "Sitting out",
  "Red",
  "tank",
  "O'Neil",
  "\"Bo\"",
  "Cy, Jr.",
  "🎲",
  "Maximiliana Wolfeschlegelsteinhausen",
]

const role_names: List<Text> = ["tank", "Tank", "off tank", "healer", "支援", "7", "red", "scout"]

// Up to sixteen friends, who are enough for the roles, and may refuse any number of them.
pub fn night_from(edit rng: random.Rng) -> Night {
  side_size = 1 + rng.below(8)
  var titles = role_names, guests = names
  rng.shuffle(edit titles)
  rng.shuffle(edit guests)

  var roles = titles[..1 + rng.below(side_size)].map(name => Role { name, seats: 1 })
  for _ in roles.size..side_size { roles[rng.below(roles.size)].seats += 1 }

  size = 2 * side_size + rng.below(17 - 2 * side_size)
  percent_refused = [0, 25, 50, 75][rng.below(4)]
  var friends = List<Friend>()
  for id in 0..size {
    var refused = List<RoleId>()
    for role in 0..roles.size {
      if rng.below(100) < percent_refused { refused.push(role) }
    }

    rng.shuffle(edit refused)
    friends.push(Friend { name: guests[id], refused, party: id })
  }

  Night { roles, friends }
}

// Coarse ratings make ties common.
pub fn ratings_from(edit rng: random.Rng, night: Night) -> Ratings {
  step = [1, 25, 100][rng.below(3)]
  var ratings = Ratings()
  for _ in night.friends {
    var row = List<Rating>()
    for _ in night.roles { row.push(step * rng.below(100 / step + 1)) }
    ratings.push(row)
  }

  ratings
}
