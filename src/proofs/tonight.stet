// Why a Night allows just the lineups that its file does.
part of tonight

spec fn File.id_of(self, name: Str) -> Int {
  @friends.find_where(entry => entry.name == name) else -1
}

// These are the roles with these names, in the same order.
spec fn are_named(ids: [RoleId], names: [NonBlank], roles: [Role]) -> Bool {
  ids.size == names.size and every at, id in ids { id < roles.size and roles[id].name == names[at] }
}

spec fn File.describes(self, id: Int, friend: Friend, roles: [Role]) -> Bool {
  @friends.get(id) is some(entry)
    and friend.name == entry.name
    and @id_of(entry.name) == id
    and are_named(friend.refused, entry.refuses, roles)
    and (friend.last_side == :red) == @last_night.red.has(entry.name)
    and (friend.last_side == :blue) == @last_night.blue.has(entry.name)
}

// Each pair is from one "together" list, and each name in a list is paired with the first.
spec fn File.is_paired_by(self, pairs: [(FriendId, FriendId)]) -> Bool {
  (every (a, b) in pairs {
    a < @friends.size
      and b < @friends.size
      and any names in @together { names.has(@friends[a].name) and names.has(@friends[b].name) }
  })
    and (every names in @together {
      every name in names {
        any (a, b) in pairs { a == @id_of(names[0]) and b == @id_of(name) }
      }
    })
}

spec fn side_number(place: Place) -> Int {
  match place {
    :plays(:red, _) => 0
    :plays(:blue, _) => 1
    :sits_out => 2
  }
}

proof fn same_rules(
  file: File,
  night: Night,
  pairs: [(FriendId, FriendId)],
  party_of: [FriendId],
  places: [Place],
) {
  require file.lists(night), file.is_paired_by(pairs), party_of.size == night.friends.size
  require every id, friend in night.friends {
    file.describes(id, friend, night.roles) and friend.party == party_of[id]
  }

  require grants(party_of, pairs)
  require every groups: List<Int> {
    if groups.size == party_of.size and grants(groups, pairs) { keeps_whole(groups, party_of) }
  }

  claim is_legal(night, places) == file.allows(places)

  if places.size == night.friends.size {
    prove nobody_is_miscast(night, places) == file.respects_refusals(places)
    sides = places.map(place => side_number(place))

    // No wish is made up: sides that grant every request keep each merged party whole.
    if file.keeps_together(places) {
      prove grants(sides, pairs)
      prove keeps_whole(sides, party_of)
      prove parties_stay_together(night, places)
    }

    // No wish is lost: each name in a list is in the party of that list's first.
    if parties_stay_together(night, places) {
      prove every (a, b) in pairs { places[a].side() == places[b].side() }
      prove file.keeps_together(places)
    }
  }
}
