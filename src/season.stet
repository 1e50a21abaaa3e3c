// The nights that have been played so far, which give each friend a streak and last night's side.
import json { Json }
import ./lineup { Place }
import ./names { NonBlank, Name, are_alike, near_misses, spelled_out }
import ./night { Friend, Night, Side }

// One night of the season. It may name friends who haven't come tonight.
pub data Record { night: NonBlank, red: List<Name>, blue: List<Name>, out: List<Name> }
pub Record is Json { is_saved = true }

fn Record.names(self) -> List<Text> { (@red + @blue + @out).map(name => name) }

fn Record.side_of(self, name: Str) -> Side? {
  if @red.any(each => each == name) {
    :red
  } else if @blue.any(each => each == name) {
    :blue
  } else {
    none
  }
}

fn Record.sits_out(self, name: Str) -> Bool { @out.any(each => each == name) }

pub type Problem =
  | night_twice(Text)
  | friend_twice(night: Text, friend: Text)
  | misspelled(night: Text, written: Text, friend: Text)
  | not_the_last(Text)
  | night_alike(written: Text, meant: List<Text>)

pub Problem is Shown {
  fn text(self) -> LogLine {
    match self {
      :night_twice(night) => "there are two nights named {night}"
      :friend_twice(night, friend) => "the night {night} has {friend} twice"
      :misspelled(night, written, friend) =>
        "the night {night} has {spelled_out(written)}, but tonight it's {spelled_out(friend)}"
      :not_the_last(night) => "there's already a night {night}, and only the last one can be redone"
      :night_alike(written, meant) => {
        var words: LogLine = "{spelled_out(written)} can't be a new night, since there's already "
        for at, name in meant {
          if at > 0 { words.add(" and ") }
          words.add(spelled_out(name))
        }

        words
      }
    }
  }
}

spec fn are_distinct(texts: [Text]) -> Bool {
  every at, text in texts { not texts[..at].has(text) }
}

// No two nights share a name, and nobody is twice in one, or alike one of tonight's friends.
spec fn is_valid(nights: [Record], friends: [Friend]) -> Bool {
  are_distinct(nights.map(record => record.night))
    and (every record in nights { are_distinct(record.names()) })
    and every record in nights {
      every name in record.names() {
        every friend in friends { not are_alike(name, friend.name) }
      }
    }
}

// Returns the nights, oldest first.
pub fn read(source: [u8], friends: [Friend]) -> List<Record> {
  claim if json.decode_strict<List<Record>>(source) returns nights {
    succeeds == is_valid(nights, friends) and if succeeds { result == nights }
  }

  nights = json.decode_strict<List<Record>>(source)
  if first_repeat(nights.map(record => record.night)) is some(name) {
    fail Problem.night_twice(name)
  }

  known: List<Text> = friends.map(friend => friend.name)
  for record in nights {
    if first_repeat(record.names()) is some(name) { fail Problem.friend_twice(record.night, name) }
    if near_misses(record.names(), known).first() is some(miss) {
      fail Problem.misspelled(record.night, miss.written, miss.meant[0])
    }
  }

  nights
}

fn first_repeat(texts: [Text]) -> Text? {
  claim (result is none) == are_distinct(texts)

  var seen = Set<Text>()
  for at, text in texts {
    invariant every each: Text { seen.has(each) == texts[..at].has(each) }

    if not seen.add(text) { return text }
  }

  none
}

// The nights that a friend has played since they last sat out, or in all if they never have.
spec fn streak_of(nights: [Record], name: Str) -> Int {
  last_out = nights.find_last_where(record => record.sits_out(name)) else -1
  nights[last_out + 1..].count(record => record.side_of(name) is not none)
}

fn count_streak(nights: [Record], name: Str) -> Size {
  claim result == streak_of(nights, name)

  var streak: Size = 0
  for record in reverse nights {
    if record.sits_out(name) { break }
    if record.side_of(name) is not none { streak += 1 }
  }

  streak
}

// The night has just gained each friend's streak, and their side on the season's last night.
pub spec fn follows(after: Night, before: Night, nights: [Record]) -> Bool {
  after.has_season
    and after.close_enough == before.close_enough
    and after.roles == before.roles
    and after.friends.size == before.friends.size
    and every id, friend in after.friends {
      Friend { ..before.friends[id], streak: friend.streak, last_side: friend.last_side } == friend
        and friend.streak == streak_of(nights, friend.name)
        and friend.last_side == nights.last()?.side_of(friend.name)
    }
}

pub fn apply(nights: [Record], night: Night) -> Night {
  claim follows(result, night, nights)

  friends = night.friends.map(friend => Friend {
    ..friend,
    last_side: nights.last()?.side_of(friend.name),
    streak: count_streak(nights, friend.name),
  })

  Night { ..night, friends, has_season: true }
}

// The name is the last night's, or it's new and isn't alike any night's.
spec fn can_save_as(nights: [Record], name: Str) -> Bool {
  if nights.any(record => record.night == name) {
    every at, record in nights { record.night != name or at == nights.size - 1 }
  } else {
    every record in nights { not are_alike(name, record.night) }
  }
}

// Refuses an earlier night's name, and a new one that's alike any night's.
pub fn check_name(nights: [Record], name: Str) {
  claim succeeds == can_save_as(nights, name)

  if nights.find_where(record => record.night == name) is some(at) {
    if at < nights.size - 1 { fail Problem.not_the_last(name) }
    return
  }

  alike = nights.filter(record => are_alike(name, record.night))
  if not alike.is_empty() {
    fail Problem.night_alike(name, alike.map(record => record.night))
  }
}

// The nights that come before one of this name: all of them, unless it's the last, which is redone.
pub fn before(nights: [Record], name: Str) -> List<Record> {
  claim result == nights[..nights.size - Int(nights.last()?.night == name)]
  claim if can_save_as(nights, name) {
    every record in result { record.night != name }
  }

  if nights.last()?.night == name { copy nights[..nights.size - 1] } else { copy nights }
}

// Adds a night to the season, in place of the last one if that has the same name.
pub fn with_night(nights: [Record], tonight: Record) -> List<Record> {
  claim succeeds == can_save_as(nights, tonight.night)

  // No earlier night is lost, changed or moved, and tonight counts once.
  claim if succeeds {
    result.last() == tonight
      and result.count(record => record.night == tonight.night) == 1
      and result.size == 1 + nights.count(record => record.night != tonight.night)
      and every at, record in nights { record.night == tonight.night or result.get(at) == record }
  }

  // The season never gains a night whose name is alike one that it has.
  claim if succeeds and result.size > nights.size {
    every record in nights { not are_alike(tonight.night, record.night) }
  }

  check_name(nights, tonight.night)
  before(nights, tonight.night) + [tonight]
}

// Redoing a night picks from the same nights as the first time, so it picks the same lineup.
pub proof fn redoing_starts_afresh(nights: [Record], tonight: Record) {
  claim if with_night(nights, tonight) returns saved {
    check_name(saved, tonight.night) returns _
      and before(saved, tonight.night) == before(nights, tonight.night)
  }
}

pub fn Record.of(name: NonBlank, night: Night, places: [Place]) -> Record {
  require places.size == night.friends.size
  claim result.night == name
  claim lists(result.red, night, places, :red) and lists(result.blue, night, places, :blue)
  claim lists(result.out, night, places, none)

  Record {
    night: name,
    red: names_on(night, places, :red),
    blue: names_on(night, places, :blue),
    out: names_on(night, places, none),
  }
}

// These are the names of just the friends on this side, or on neither, in tonight's order.
spec fn lists(listed: [Name], night: Night, places: [Place], side: Side?) -> Bool {
  ids = range_list(0, places.size).filter(id => places.get(id)?.side() == side)
  listed.size == ids.size and every at, id in ids { night.friends.get(id)?.name == listed[at] }
}

fn names_on(night: Night, places: [Place], side: Side?) -> List<Name> {
  require places.size == night.friends.size
  claim lists(result, night, places, side)

  var listed = List<Name>()
  for id, friend in night.friends {
    if places[id].side() == side { listed.push(friend.name) }
  }

  listed
}

// The season's file. It has a night on each line, so that it's easy to mend by hand.
pub fn text(nights: [Record]) -> Text {
  "[\n{nights.map(record => "  {json.encode(record)}").join(",\n")}\n]\n"
}
