// Merges requests to stay together. If Ann asks for Bo and Bo asks for Cy, they're one party.
import ./night { FriendId, max_friends }

// Returns each friend's party, which is named after one of its members.
pub fn merge(friend_count: Size, pairs: [(FriendId, FriendId)]) -> List<FriendId> {
  require friend_count <= max_friends
  require every (a, b) in pairs { a < friend_count and b < friend_count }
  claim result.size == friend_count
  claim every (a, b) in pairs { result[a] == result[b] }

  var parties: List<FriendId> = List.filled_by(friend_count, id => id)
  for (a, b) in pairs {
    (kept, merged) = (parties[a], parties[b])
    parties = parties.map(party => if party == merged { kept } else { party })
  }

  parties
}

test "requests that share a friend make one party, and nobody else joins it" {
  expect merge(6, [(0, 1), (4, 3), (1, 3)]) == [0, 0, 2, 0, 0, 5]
  expect merge(3, [(1, 1)]) == [0, 1, 2]
}
