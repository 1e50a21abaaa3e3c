// Merges requests to stay together. If Ann asks for Bo and Bo asks for Cy, they're one party.
// Also finds the parties that are too large to play.
import ./names { in_a_list }
import ./night { FriendId, Night, max_friends }

// Returns each friend's party, which is named after one of its members.
pub fn merge(friend_count: Size, pairs: [(FriendId, FriendId)]) -> List<FriendId> {
  require friend_count <= max_friends
  require every (a, b) in pairs { a < friend_count and b < friend_count }
  claim result.size == friend_count
  claim every (a, b) in pairs { result[a] == result[b] }

  // No party is larger than it has to be: whatever grants every request keeps each party whole.
  claim every groups: List<Int> {
    if groups.size == friend_count and grants(groups, pairs) { keeps_whole(groups, result) }
  }

  var parties: List<FriendId> = List.filled_by(friend_count, id => id)
  for (a, b) in pairs {
    (kept, merged) = (parties[a], parties[b])
    parties = parties.map(party => if party == merged { kept } else { party })
  }

  parties
}

// `groups` numbers each friend's group, such as the side that they're on.
pub spec fn grants(groups: [Int], pairs: [(FriendId, FriendId)]) -> Bool {
  every (a, b) in pairs { groups.get(a) == groups.get(b) }
}

pub spec fn keeps_whole(groups: [Int], parties: [FriendId]) -> Bool {
  every a, first in parties {
    every b, second in parties {
      if first == second { groups.get(a) == groups.get(b) }
    }
  }
}

pub data Party { id: FriendId, names: List<Text> }

pub Party is Shown {
  fn text(self) -> LogLine { in_a_list(@names) }
}

// The parties that outnumber a side, each with all of its members' names.
pub fn too_large(night: Night) -> List<Party> {
  claim every party in result {
    night.is_too_large(party.id)
      and party.names
        == night.friends.filter(friend => friend.party == party.id).map(friend => friend.name)
  }

  claim every id in 0..max_friends {
    result.count(party => party.id == id) == Int(night.is_too_large(id))
  }

  var found = List<Party>()
  for id in 0..max_friends {
    invariant every each in 0..max_friends {
      found.count(party => party.id == each) == Int(each < id and night.is_too_large(each))
    }

    members = night.friends.filter(friend => friend.party == id)
    if members.size > night.side_size() {
      found.push(Party { id, names: members.map(friend => friend.name) })
    }
  }

  found
}

test "requests that share a friend make one party, and nobody else joins it" {
  expect merge(6, [(0, 1), (4, 3), (1, 3)]) == [0, 0, 2, 0, 0, 5]
  expect merge(3, [(1, 1)]) == [0, 1, 2]
}

test "a chain of requests can take in everyone, or two halves of the group" {
  chain: List<(FriendId, FriendId)> = List.filled_by(15, id => (id + 1, id))
  expect Set.of(merge(16, chain)).size == 1
  expect merge(16, chain[..7] + chain[8..]) == List.filled(8, 7) + List.filled(8, 15)
}
