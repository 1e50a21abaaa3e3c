// Reads tonight's file, and turns the names in it into a Night.
import json { Json }
import ./night { Friend, FriendId, Night, Role, RoleId, Seats, Side, max_friends, max_side_size }
import ./parties

// The scores' cells are trimmed, so a name with a space at one end would never match them.
type Name = Text
  where not it.is_empty() and it == it.trim(), "can't be blank, or have a space at either end"

data File is Json {
  roles: Map<Name, Seats>,
  friends: List<Entry>,
  together: List<List<Text>> = [],
  last_night: LastNight = LastNight { red: [], blue: [] },
}

data Entry is Json { name: Name, refuses: List<Text> = [] }

// These may name friends who haven't come tonight.
data LastNight is Json { red: List<Text>, blue: List<Text> }

pub type Problem =
  | no_roles
  | side_too_large(Int)
  | too_many_friends(Int)
  | listed_twice(Text)
  | unknown_role(friend: Text, role: Text)
  | unknown_friend(Text)
  | on_both_sides(Text)

pub Problem is Shown {
  fn text(self) -> LogLine {
    match self {
      :no_roles => "there has to be at least one role"
      :side_too_large(size) => "the roles make sides of {size}, and the most is {max_side_size}"
      :too_many_friends(count) => "there are {count} friends, and the most is {max_friends}"
      :listed_twice(name) => "{name} is listed twice"
      :unknown_role(friend, role) => "{friend} refuses {role}, which isn't one of the roles"
      :unknown_friend(name) => "{name} is in \"together\", but isn't one of tonight's friends"
      :on_both_sides(name) => "{name} is on both of last night's sides"
    }
  }
}

pub fn read(source: [u8]) -> Night {
  file = json.decode_strict<File>(source)
  roles = file.roles.map((name, seats) => Role { name, seats })
  side_size = roles.sum(role => role.seats)
  if roles.is_empty() { fail Problem.no_roles }
  if side_size > max_side_size { fail Problem.side_too_large(side_size) }
  if file.friends.size > max_friends { fail Problem.too_many_friends(file.friends.size) }

  party_of = parties.merge(file.friends.size, file.pairs())
  var friends = List<Friend>()
  for id, entry in file.friends {
    if file.find_friend(entry.name) != id { fail Problem.listed_twice(entry.name) }
    friends.push(Friend {
      name: entry.name,
      refused: entry.refused_roles(roles),
      party: party_of[id],
      last_side: file.last_night.side_of(entry.name),
    })
  }

  Night { roles, friends }
}

fn File.find_friend(self, name: Str) -> FriendId {
  @friends.find_where(entry => entry.name == name) else fail Problem.unknown_friend(name)
}

// Pairs each member of a "together" list with that list's first.
fn File.pairs(self) -> List<(FriendId, FriendId)> {
  var pairs = List<(FriendId, FriendId)>()
  for names in @together {
    for name in names { pairs.push((@find_friend(names[0]), @find_friend(name))) }
  }

  pairs
}

fn Entry.refused_roles(self, roles: [Role]) -> List<RoleId> {
  var refused = List<RoleId>()
  for name in @refuses {
    id = roles.find_where(role => role.name == name) else fail Problem.unknown_role(@name, name)
    refused.push(id)
  }

  refused
}

fn LastNight.side_of(self, name: Text) -> Side? {
  match (@red.has(name), @blue.has(name)) {
    (true, true) => fail Problem.on_both_sides(name)
    (true, false) => :red
    (false, true) => :blue
    (false, false) => none
  }
}
