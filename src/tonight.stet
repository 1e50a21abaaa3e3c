// Reads tonight's file, and turns the names in it into a Night.
part proofs/tonight

import json { Json }
import ./lineup { Place, is_legal, every_role_is_covered, nobody_is_miscast, parties_stay_together }
import ./names { NonBlank, Name, are_alike, near_misses, spelled_out }
import ./night {
  Leeway, Friend, FriendId, Night, Role, RoleId, Seats, Side, max_friends, max_side_size,
}
import ./parties { grants, keeps_whole }

data File is Json {
  roles: Map<Name, Seats>,
  friends: List<Entry>,
  together: List<List<NonBlank>> = [],
  last_night: LastNight = LastNight { red: [], blue: [] },
}

data Entry is Json { name: Name, refuses: List<NonBlank> = [], likes: List<NonBlank> = [] }

// An entry's two lists of roles. A message uses these names as verbs.
pub type Wish = refuses | likes

// These may name friends who haven't come tonight.
data LastNight is Json { red: List<Name>, blue: List<Name> }

pub type Problem =
  | no_roles
  | side_too_large(Int)
  | too_many_friends(Int)
  | listed_twice(Text)
  | unknown_role(friend: Text, Wish, role: Text)
  | refused_favorite(friend: Text, role: Text)
  | unknown_friend(Text)
  | on_both_sides(Text)
  | two_last_nights
  | friends_alike(Text, Text)
  | roles_alike(Text, Text)
  | misspelled_last_night(written: Text, friend: Text)

pub Problem is Shown {
  fn text(self) -> LogLine {
    match self {
      :no_roles => "there has to be at least one role"
      :side_too_large(size) => "the roles make sides of {size}, and the most is {max_side_size}"
      :too_many_friends(count) => "there are {count} friends, and the most is {max_friends}"
      :listed_twice(name) => "{name} is listed twice"
      :unknown_role(friend, wish, role) => "{friend} {wish} {role}, which isn't one of the roles"
      :refused_favorite(friend, role) => "{friend} both likes and refuses {role}"
      :unknown_friend(name) => "{name} is in \"together\", but isn't one of tonight's friends"
      :on_both_sides(name) => "{name} is on both of last night's sides"
      :two_last_nights => "\"last_night\" can't name anyone, since the season gives last night"
      :friends_alike(a, b) =>
        "the friends {spelled_out(a)} and {spelled_out(b)} are too alike to tell apart"
      :roles_alike(a, b) =>
        "the roles {spelled_out(a)} and {spelled_out(b)} are too alike to tell apart"
      :misspelled_last_night(written, friend) =>
        "\"last_night\" has {spelled_out(written)}, but tonight it's {spelled_out(friend)}"
    }
  }
}

// The file makes sense: it's within the limits, and each name in it means one friend or one role.
spec fn File.is_valid(self, has_season: Bool) -> Bool {
  not @roles.is_empty()
    and @roles.entry_list().sum(role => role.value) <= max_side_size
    and @friends.size <= max_friends
    and (every id, entry in @friends { @friends.find_where(each => each.name == entry.name) == id })
    and (every entry in @friends { entry.refuses.all(name => @has_role(name)) })
    and (every entry in @friends {
      entry.likes.all(name => @has_role(name) and not entry.refuses.has(name))
    })
    and (every names in @together { names.all(name => @has_friend(name)) })
    and (every entry in @friends {
      not (@last_night.red.has(entry.name) and @last_night.blue.has(entry.name))
    })
    and @spells_names_one_way()
    and if has_season { @last_night.red.is_empty() and @last_night.blue.is_empty() }
}

spec fn File.spells_names_one_way(self) -> Bool {
  (every entry in @friends {
    (every other in @friends { not are_alike(other.name, entry.name) })
      and (every name in @last_night.red { not are_alike(name, entry.name) })
      and (every name in @last_night.blue { not are_alike(name, entry.name) })
  })
    and (every role in @roles.entry_list() {
      every other in @roles.entry_list() { not are_alike(other.key, role.key) }
    })
}

spec fn File.has_role(self, name: Str) -> Bool {
  any role in @roles.entry_list() { role.key == name }
}

spec fn File.has_friend(self, name: Str) -> Bool {
  any entry in @friends { entry.name == name }
}

// The night has the file's roles and friends, in its order, with their likes and their sides from
// last night. Only a season gives them a streak.
spec fn File.lists(self, night: Night) -> Bool {
  night.roles.size == @roles.size
    and night.friends.size == @friends.size
    and (every id, role in @roles.entry_list() {
      night.roles[id].name == role.key and night.roles[id].seats == role.value
    })
    and (every id, entry in @friends {
      night.friends[id].name == entry.name
        and are_named(night.friends[id].liked, entry.likes, night.roles)
        and night.friends[id].streak == 0
        and (night.friends[id].last_side == :red) == @last_night.red.has(entry.name)
        and (night.friends[id].last_side == :blue) == @last_night.blue.has(entry.name)
    })
}

// The rules of a lineup in the file's own words, which are names.
spec fn File.allows(self, places: [Place]) -> Bool {
  places.size == @friends.size
    and @covers_roles(places)
    and @respects_refusals(places)
    and @keeps_together(places)
}

spec fn File.covers_roles(self, places: [Place]) -> Bool {
  every id, role in @roles.entry_list() {
    places.count(place => place is :plays(:red, played) and played == id) == role.value
      and places.count(place => place is :plays(:blue, played) and played == id) == role.value
  }
}

spec fn File.respects_refusals(self, places: [Place]) -> Bool {
  require places.size == @friends.size

  every id, entry in @friends {
    if places[id] is :plays(_, role) {
      role < @roles.size and not entry.refuses.has(@roles.entry_list()[role].key)
    }
  }
}

spec fn File.keeps_together(self, places: [Place]) -> Bool {
  require places.size == @friends.size

  every names in @together {
    every a, first in @friends {
      every b, second in @friends {
        if names.has(first.name) and names.has(second.name) { places[a].side() == places[b].side() }
      }
    }
  }
}

// A file that makes sense is accepted, and no wish is lost or made up: a lineup is legal for the
// night exactly if the file allows it.
pub fn read(source: [u8], has_season: Bool = false, close_enough: Leeway? = none) -> Night {
  claim if succeeds {
    result.has_season == has_season and result.close_enough == close_enough
  }

  claim if json.decode_strict<File>(source) returns file {
    succeeds == file.is_valid(has_season)
      and if succeeds {
        file.lists(result)
          and every places: List<Place> { is_legal(result, places) == file.allows(places) }
      }
  }

  night_of(json.decode_strict<File>(source), has_season, close_enough)
}

fn night_of(file: File, has_season: Bool, close_enough: Leeway?) -> Night {
  claim succeeds == file.is_valid(has_season)
  claim if succeeds { file.lists(result) and result.has_season == has_season }
  claim if succeeds { result.close_enough == close_enough }
  claim if succeeds {
    every places: List<Place> { is_legal(result, places) == file.allows(places) }
  }

  roles = file.roles.map((name, seats) => Role { name, seats })
  side_size = roles.sum(role => role.seats)
  if roles.is_empty() { fail Problem.no_roles }
  if side_size > max_side_size { fail Problem.side_too_large(side_size) }
  if file.friends.size > max_friends { fail Problem.too_many_friends(file.friends.size) }
  if has_season and file.last_night.names_anyone() { fail Problem.two_last_nights }

  pairs = file.pairs()
  party_of = parties.merge(file.friends.size, pairs)
  var friends = List<Friend>()
  for id, entry in file.friends {
    if file.find_friend(entry.name) != id { fail Problem.listed_twice(entry.name) }
    friends.push(Friend {
      name: entry.name,
      refused: entry.find_roles(:refuses, roles),
      liked: entry.find_roles(:likes, roles),
      party: party_of[id],
      last_side: file.last_night.side_of(entry.name),
    })
  }

  file.check_spellings()
  night = Night { roles, friends, has_season, close_enough }
  prove every places: List<Place> { is_legal(night, places) == file.allows(places) } by {
    same_rules(file, night, pairs, party_of, places)
  }

  night
}

fn File.check_spellings(self) {
  claim succeeds == @spells_names_one_way()

  friends: List<Text> = @friends.map(entry => entry.name)
  if near_misses(friends, friends).first() is some(miss) {
    fail Problem.friends_alike(miss.written, miss.meant[0])
  }

  roles: List<Text> = @roles.map((name, _) => name)
  if near_misses(roles, roles).first() is some(miss) {
    fail Problem.roles_alike(miss.written, miss.meant[0])
  }

  played: List<Text> = (@last_night.red + @last_night.blue).map(name => name)
  if near_misses(played, friends).first() is some(miss) {
    fail Problem.misspelled_last_night(miss.written, miss.meant[0])
  }
}

fn File.find_friend(self, name: Str) -> FriendId {
  @friends.find_where(entry => entry.name == name) else fail Problem.unknown_friend(name)
}

// Pairs each member of a "together" list with that list's first.
fn File.pairs(self) -> List<(FriendId, FriendId)> {
  require @friends.size <= max_friends
  claim succeeds == every names in @together { names.all(name => @has_friend(name)) }
  claim if succeeds { @is_paired_by(result) }

  var pairs = List<(FriendId, FriendId)>()
  for names in @together {
    for name in names { pairs.push((@find_friend(names[0]), @find_friend(name))) }
  }

  pairs
}

// Looks up one of the entry's lists, and stops at its first mistake.
fn Entry.find_roles(self, wish: Wish, roles: [Role]) -> List<RoleId> {
  require roles.size <= max_side_size
  claim succeeds == @listed(wish).all(name => {
    roles.any(role => role.name == name) and not (wish == :likes and @refuses.has(name))
  })

  claim if succeeds { are_named(result, @listed(wish), roles) }

  var found = List<RoleId>()
  for name in @listed(wish) {
    id = roles.find_where(role => role.name == name)
      else fail Problem.unknown_role(@name, wish, name)
    if wish == :likes and @refuses.has(name) { fail Problem.refused_favorite(@name, name) }
    found.push(id)
  }

  found
}

fn Entry.listed(self, wish: Wish) -> [NonBlank] {
  match wish {
    :refuses => @refuses
    :likes => @likes
  }
}

fn LastNight.names_anyone(self) -> Bool { not (@red.is_empty() and @blue.is_empty()) }

fn LastNight.side_of(self, name: Name) -> Side? {
  match (@red.has(name), @blue.has(name)) {
    (true, true) => fail Problem.on_both_sides(name)
    (true, false) => :red
    (false, true) => :blue
    (false, false) => none
  }
}
