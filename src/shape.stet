// All that matters about a partial lineup, apart from its lead. Two partial lineups of the same
// friends with the same Shape can be finished in the same ways, and repeat as many teammates.
part proofs/shape, proofs/joining

import ./balance { both_nights, old_teammates, are_teammates_again, is_rematch, repeats }
import ./lineup {
  Place, every_role_is_covered, is_legal, nobody_is_miscast, parties_stay_together,
  the_rest_sit_out,
}
import ./night { FriendId, Night, RoleId, Side, max_friends, max_side_size, opposite }

// A slot is a Place as a number: red's roles, then blue's, and then the bench.
const bench = 2 * max_side_size
const slot_count = bench + 1
type Slot = Int where 0 <= it <= bench

fn slot_of(place: Place) -> Slot {
  match place {
    :plays(:red, role) => role
    :plays(:blue, role) => max_side_size + role
    :sits_out => bench
  }
}

// Where the rest of a party has to go. A party is free until one of it is placed, and again once
// all of it is, so that finished parties don't keep shapes apart.
type Pledge = free | red | blue | bench

table pledge_of(side: Side?) -> Pledge {
  some(:red)  => :red
  some(:blue) => :blue
  none        => :bench
}

// The part of a Shape that decides which partial lineups of the other half it can be joined to.
pub type Edge { taken: [u8; slot_count], pledges: [Pledge; max_friends] }

// A cohort is those who shared one side last night and share one tonight.
const cohort_count = 4
type Cohort = Int where 0 <= it < cohort_count

table cohort_of(last_night: Side, tonight: Side) -> Cohort {
  :red  | :red  => 0
  :red  | :blue => 1
  :blue | :red  => 2
  :blue | :blue => 3
}

pub type Shape {
  pub readonly edge: Edge,
  cohorts: [u8; cohort_count],
  is_unchanged: Bool = true,  // Everyone so far is where they were last night.
  is_mirrored: Bool = true,   // The same, but with the colors swapped.
}

pub fn Shape.empty() -> Shape {
  Shape {
    edge: Edge { taken: [0; slot_count], pledges: [:free; max_friends] },
    cohorts: [0; cohort_count],
  }
}

// How many friends each slot holds in a whole lineup.
pub type Room { sizes: [u8; slot_count] }

// Returns none if too few friends have come to fill both sides.
pub fn Room.of(night: Night) -> Room? {
  claim (result is none) == (night.spare_friends() < 0)
  claim if result is some(room) { room.is_sized_for(night) }

  var sizes = [u8(0); slot_count]
  sizes[bench] = try u8.of(night.spare_friends())
  for id, role in night.roles {
    invariant sizes[bench] == night.spare_friends()
    invariant every each in 0..max_side_size {
      sizes[each] == (if each < id { seats_of(night, each) } else { 0 })
        and sizes[max_side_size + each] == sizes[each]
    }

    sizes[slot_of(:plays(:red, id))] = u8(role.seats)
    sizes[slot_of(:plays(:blue, id))] = u8(role.seats)
  }

  Room { sizes }
}

// One friend's turn to be placed.
pub data Turn {
  id: FriendId,
  party: FriendId,
  last_side: Side?,
  is_party_finished: Bool,  // The rest of the party has been placed already, in this half.
}

// Returns the shape with one more friend in it, unless the place is full or would part a party.
pub fn Shape.with_friend(self, room: Room, turn: Turn, place: Place) -> Shape? {
  slot = slot_of(place)
  if @edge.taken[slot] >= room.sizes[slot] { return none }

  pledge = pledge_of(place.side())
  if @edge.pledges[turn.party] != :free and @edge.pledges[turn.party] != pledge { return none }

  var next = self
  next.edge.taken[slot] += 1
  next.edge.pledges[turn.party] = if turn.is_party_finished { :free } else { pledge }
  if turn.last_side is some(last_night) and place is :plays(tonight, _) {
    next.cohorts[cohort_of(last_night, tonight)] += 1
  }

  next.is_unchanged = @is_unchanged and place.side() == turn.last_side
  next.is_mirrored = @is_mirrored and place.side() == opposite(turn.last_side)
  next
}

// The edge that the other half has to have: it takes the seats that are left, and puts the parties
// that span both halves in the same places.
pub fn Edge.counterpart(self, room: Room) -> Edge {
  claim @fits(result, room)
  claim every other: Edge {
    if @fits(other, room) { other == result }
  }

  var taken = room.sizes
  for slot in 0..slot_count { taken[slot] -= @taken[slot] }
  Edge { taken, pledges: @pledges }
}

// How many pairs of last night's teammates are teammates again, once two halves are joined.
pub fn joined_repeats(left: Shape, right: Shape) -> Int {
  var pairs = 0
  for cohort in 0..cohort_count {
    size = Int(left.cohorts[cohort]) + right.cohorts[cohort]
    pairs += size * (size - 1) / 2
  }

  pairs
}

pub fn is_joined_rematch(left: Shape, right: Shape) -> Bool {
  left.is_unchanged and right.is_unchanged or left.is_mirrored and right.is_mirrored
}
