// A set of friends, with a bit for each, since a search tests every two of thousands for overlap.
import ./night { FriendId, max_friends }

pub type Team { bits: u16 }

pub fn Team.empty() -> Team {
  claim every id: FriendId { not result.has(id) }

  Team { bits: 0 }
}

pub fn Team.has(self, id: FriendId) -> Bool { (@bits >> id) & 1 == 1 }

pub fn Team.plus(self, id: FriendId) -> Team {
  claim every each: FriendId { result.has(each) == (@has(each) or each == id) }

  Team { bits: @bits | (1 << id) }
}

pub fn Team.is_apart_from(self, other: Team) -> Bool {
  claim result == every id in 0..max_friends { not (@has(id) and other.has(id)) }

  @bits & other.bits == 0
}

// The other team has nobody who is listed before all of this one.
pub fn Team.comes_before(self, other: Team) -> Bool {
  claim result == every id in 0..max_friends {
    if other.has(id) {
      any earlier in 0..id + 1 { @has(earlier) }
    }
  }

  for id in 0..max_friends {
    if @has(id) { return true }
    if other.has(id) { return false }
  }

  true
}
