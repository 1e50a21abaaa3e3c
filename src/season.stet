// The nights that have been played so far, which give each friend a streak and last night's side.
import json { Json }
import ./names { Mention, Name, are_alike, near_misses, spelled_out }
import ./night { Friend, Night, Side }

// One night of the season. It may name friends who haven't come tonight.
pub data Record { night: Mention, red: List<Name>, blue: List<Name>, out: List<Name> }
pub Record is Json { is_saved = true }

fn Record.names(self) -> List<Text> { (@red + @blue + @out).map(name => name) }

fn Record.side_of(self, name: Str) -> Side? {
  if @red.any(each => each == name) {
    :red
  } else if @blue.any(each => each == name) {
    :blue
  } else {
    none
  }
}

fn Record.sits_out(self, name: Str) -> Bool { @out.any(each => each == name) }

pub type Problem =
  | night_twice(Text)
  | friend_twice(night: Text, friend: Text)
  | misspelled(night: Text, written: Text, friend: Text)

pub Problem is Shown {
  fn text(self) -> LogLine {
    match self {
      :night_twice(night) => "there are two nights named {night}"
      :friend_twice(night, friend) => "the night {night} has {friend} twice"
      :misspelled(night, written, friend) =>
        "the night {night} has {spelled_out(written)}, but tonight it's {spelled_out(friend)}"
    }
  }
}

spec fn are_distinct(texts: [Text]) -> Bool {
  every at, text in texts { not texts[..at].has(text) }
}

// No two nights share a name, and nobody is twice in one, or alike one of tonight's friends.
spec fn is_valid(nights: [Record], friends: [Friend]) -> Bool {
  are_distinct(nights.map(record => record.night))
    and (every record in nights { are_distinct(record.names()) })
    and every record in nights {
      every name in record.names() {
        every friend in friends { not are_alike(name, friend.name) }
      }
    }
}

// Returns the nights, oldest first.
pub fn read(source: [u8], friends: [Friend]) -> List<Record> {
  claim if json.decode_strict<List<Record>>(source) returns nights {
    succeeds == is_valid(nights, friends) and if succeeds { result == nights }
  }

  nights = json.decode_strict<List<Record>>(source)
  if first_repeat(nights.map(record => record.night)) is some(name) {
    fail Problem.night_twice(name)
  }

  known: List<Text> = friends.map(friend => friend.name)
  for record in nights {
    if first_repeat(record.names()) is some(name) { fail Problem.friend_twice(record.night, name) }
    if near_misses(record.names(), known).first() is some(miss) {
      fail Problem.misspelled(record.night, miss.written, miss.meant[0])
    }
  }

  nights
}

fn first_repeat(texts: [Text]) -> Text? {
  claim (result is none) == are_distinct(texts)

  var seen = Set<Text>()
  for at, text in texts {
    invariant every each: Text { seen.has(each) == texts[..at].has(each) }

    if not seen.add(text) { return text }
  }

  none
}

// The nights that a friend has played since they last sat out, or in all if they never have.
spec fn streak_of(nights: [Record], name: Str) -> Int {
  last_out = nights.find_last_where(record => record.sits_out(name)) else -1
  nights[last_out + 1..].count(record => record.side_of(name) is not none)
}

fn count_streak(nights: [Record], name: Str) -> Size {
  claim result == streak_of(nights, name)

  var streak: Size = 0
  for record in reverse nights {
    if record.sits_out(name) { break }
    if record.side_of(name) is not none { streak += 1 }
  }

  streak
}

// The night has just gained each friend's streak, and their side on the season's last night.
pub spec fn follows(after: Night, before: Night, nights: [Record]) -> Bool {
  after.has_season
    and after.roles == before.roles
    and after.friends.size == before.friends.size
    and every id, friend in after.friends {
      Friend { ..before.friends[id], streak: friend.streak, last_side: friend.last_side } == friend
        and friend.streak == streak_of(nights, friend.name)
        and friend.last_side == nights.last()?.side_of(friend.name)
    }
}

pub fn apply(nights: [Record], night: Night) -> Night {
  claim follows(result, night, nights)

  friends = night.friends.map(friend => Friend {
    ..friend,
    last_side: nights.last()?.side_of(friend.name),
    streak: count_streak(nights, friend.name),
  })

  Night { ..night, friends, has_season: true }
}
