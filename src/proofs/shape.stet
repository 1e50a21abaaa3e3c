// What a Shape means, and why no legal lineup is lost by keeping only shapes.
part of shape

spec fn slot_at(places: [Place], id: Int) -> Int {
  claim 0 <= result < slot_count

  slot_of(places.get(id) else :sits_out)
}

spec fn in_slot(places: [Place], ids: [Int], slot: Int) -> Int {
  ids.count(id => slot_at(places, id) == slot)
}

spec fn cohort_at(night: Night, places: [Place], id: Int) -> Int {
  if both_nights(night, places, id) is some((last_night, tonight)) {
    cohort_of(last_night, tonight)
  } else {
    -1
  }
}

spec fn in_cohort(night: Night, places: [Place], ids: [Int], cohort: Int) -> Int {
  ids.count(id => cohort_at(night, places, id) == cohort)
}

pub spec fn has_placed(night: Night, placed: [Int], party: Int) -> Bool {
  any id, friend in night.friends { friend.party == party and placed.has(id) }
}

pub spec fn has_unplaced(night: Night, placed: [Int], party: Int) -> Bool {
  any id, friend in night.friends { friend.party == party and not placed.has(id) }
}

// The pledge of a party's first member, which in a legal lineup is that of them all.
spec fn party_pledge(night: Night, places: [Place], party: Int) -> Pledge {
  first = night.friends.find_where(friend => friend.party == party) else return :free
  pledge_of((places.get(first) else :sits_out).side())
}

spec fn owed_pledge(night: Night, places: [Place], placed: [Int], party: Int) -> Pledge {
  is_open = has_placed(night, placed, party) and has_unplaced(night, placed, party)
  if is_open { party_pledge(night, places, party) } else { :free }
}

spec fn has_old_side(night: Night, places: [Place], id: Int) -> Bool {
  (places.get(id) else :sits_out).side() == night.friends.get(id)?.last_side
}

spec fn has_opposite_side(night: Night, places: [Place], id: Int) -> Bool {
  (places.get(id) else :sits_out).side() == opposite(night.friends.get(id)?.last_side)
}

// The shape has the right number of these friends in each slot and each cohort, and knows whether
// they're all in last night's teams.
pub spec fn Shape.counts(self, night: Night, places: [Place], placed: [Int]) -> Bool {
  (every slot in 0..slot_count { @edge.taken[slot] == in_slot(places, placed, slot) })
    and (every cohort in 0..cohort_count {
      @cohorts[cohort] == in_cohort(night, places, placed, cohort)
    })
    and @is_unchanged == placed.all(id => has_old_side(night, places, id))
    and @is_mirrored == placed.all(id => has_opposite_side(night, places, id))
}

// This is the shape of a whole lineup's part, for the friends who are placed.
pub spec fn Shape.describes(self, night: Night, places: [Place], placed: [Int]) -> Bool {
  @counts(night, places, placed) and every party in 0..max_friends {
    @edge.pledges[party] == owed_pledge(night, places, placed, party)
  }
}

// No slot is overfull, and no cohort has more than this many friends, so no count can overflow.
pub spec fn Shape.is_within(self, room: Room, friend_count: Int) -> Bool {
  (every slot in 0..slot_count { @edge.taken[slot] <= room.sizes[slot] })
    and every size in @cohorts { size <= friend_count }
}

pub spec fn Room.is_filled_by(self, places: [Place]) -> Bool {
  every slot in 0..slot_count {
    @sizes[slot] == in_slot(places, range_list(0, places.size), slot)
  }
}

pub spec fn Room.holds(self, places: [Place], ids: [Int]) -> Bool {
  every slot in 0..slot_count { in_slot(places, ids, slot) <= @sizes[slot] }
}

pub spec fn Turn.comes_after(self, night: Night, placed: [Int]) -> Bool {
  @id < night.friends.size
    and @party == night.friends[@id].party
    and @last_side == night.friends[@id].last_side
    and @is_party_finished == not has_unplaced(night, placed + [@id], @party)
}

pub proof fn empty_describes(night: Night, places: [Place]) {
  claim Shape.empty().describes(night, places, [])
}

pub proof fn prefix_is_held(room: Room, places: [Place], ids: [Int], size: Int) {
  require room.holds(places, ids), 0 <= size <= ids.size
  claim room.holds(places, ids[..size])
}

proof fn party_shares_a_pledge(night: Night, places: [Place], id: Int) {
  require is_legal(night, places), 0 <= id < places.size
  claim party_pledge(night, places, night.friends[id].party) == pledge_of(places[id].side())
}

proof fn other_party_is_unchanged(
  night: Night,
  places: [Place],
  placed: [Int],
  id: Int,
  party: Int,
) {
  require 0 <= id < night.friends.size, party != night.friends[id].party
  claim owed_pledge(night, places, placed + [id], party)
    == owed_pledge(night, places, placed, party)
}

// A legal lineup's next place is never turned down.
pub proof fn next_friend_fits(
  shape: Shape,
  room: Room,
  turn: Turn,
  night: Night,
  places: [Place],
  placed: [Int],
) {
  require is_legal(night, places), placed.size < max_friends
  require turn.comes_after(night, placed), shape.describes(night, places, placed)
  require room.holds(places, placed + [turn.id])
  claim shape.with_friend(room, turn, places[turn.id]) is some(next)
    and next.describes(night, places, placed + [turn.id])

  party_shares_a_pledge(night, places, turn.id)
  prove has_placed(night, placed + [turn.id], turn.party)
  prove every party in 0..max_friends {
    if party != turn.party {
      owed_pledge(night, places, placed + [turn.id], party)
        == owed_pledge(night, places, placed, party)
    }
  } by {
    other_party_is_unchanged(night, places, placed, turn.id, party)
  }
}

// Each friend is in exactly one of the two lists.
pub spec fn are_halves(size: Int, left: [Int], right: [Int]) -> Bool {
  is_permutation(left + right, range_list(0, size))
}

pub proof fn halves_are_held(room: Room, places: [Place], left: [Int], right: [Int]) {
  require are_halves(places.size, left, right), room.is_filled_by(places)
  claim room.holds(places, left) and room.holds(places, right)
}

proof fn halves_owe_the_same(night: Night, places: [Place], left: [Int], right: [Int], party: Int) {
  require are_halves(night.friends.size, left, right)
  claim owed_pledge(night, places, left, party) == owed_pledge(night, places, right, party)

  prove every id in 0..night.friends.size { left.has(id) != right.has(id) }
}

// The two halves of a legal lineup are always matched up.
pub proof fn halves_meet(
  a: Shape,
  b: Shape,
  room: Room,
  night: Night,
  places: [Place],
  left: [Int],
  right: [Int],
) {
  require places.size == night.friends.size, are_halves(places.size, left, right)
  require room.is_filled_by(places)
  require a.describes(night, places, left), b.describes(night, places, right)
  claim a.edge.fits(b.edge, room)

  prove every party in 0..max_friends { a.edge.pledges[party] == b.edge.pledges[party] } by {
    halves_owe_the_same(night, places, left, right, party)
  }
}

spec fn pairs_among(size: Int) -> Int { size * (size - 1) / 2 }

spec fn cohort_pairs(night: Night, places: [Place], ids: [Int]) -> Int {
  pairs_among(in_cohort(night, places, ids, 0))
    + pairs_among(in_cohort(night, places, ids, 1))
    + pairs_among(in_cohort(night, places, ids, 2))
    + pairs_among(in_cohort(night, places, ids, 3))
}

proof fn teammates_are_a_cohort(night: Night, places: [Place], id: Int) {
  claim old_teammates(night, places, id)
    == if cohort_at(night, places, id) < 0 {
      0
    } else {
      in_cohort(night, places, range_list(0, id), cohort_at(night, places, id))
    }
}

proof fn repeats_by_cohort(night: Night, places: [Place], size: Int) {
  require 0 <= size <= max_friends
  decreases size
  claim range_list(0, size).sum(id => old_teammates(night, places, id))
    == cohort_pairs(night, places, range_list(0, size))

  if size > 0 {
    repeats_by_cohort(night, places, size - 1)
    teammates_are_a_cohort(night, places, size - 1)
  }
}

pub proof fn halves_count_repeats(
  a: Shape,
  b: Shape,
  night: Night,
  places: [Place],
  left: [Int],
  right: [Int],
) {
  require places.size == night.friends.size, are_halves(places.size, left, right)
  require a.counts(night, places, left), b.counts(night, places, right)
  claim joined_repeats(a, b) == repeats(night, places)

  repeats_by_cohort(night, places, places.size)
  prove every cohort in 0..cohort_count {
    a.cohorts[cohort] + b.cohorts[cohort]
      == in_cohort(night, places, range_list(0, places.size), cohort)
  }
}

pub proof fn halves_spot_a_rematch(
  a: Shape,
  b: Shape,
  night: Night,
  places: [Place],
  left: [Int],
  right: [Int],
) {
  require places.size == night.friends.size, are_halves(places.size, left, right)
  require a.counts(night, places, left), b.counts(night, places, right)
  claim is_joined_rematch(a, b) == is_rematch(night, places)

  prove (a.is_unchanged and b.is_unchanged)
    == every id in 0..places.size { has_old_side(night, places, id) }
  prove (a.is_mirrored and b.is_mirrored)
    == every id in 0..places.size { has_opposite_side(night, places, id) }
}

proof fn slot_is_a_place(places: [Place], place: Place) {
  claim in_slot(places, range_list(0, places.size), slot_of(place))
    == places.count(each => each == place)
}

pub proof fn legal_lineup_fills_room(night: Night, places: [Place]) {
  require is_legal(night, places)
  claim Room.of(night) is some(room) and room.is_filled_by(places)

  the_rest_sit_out(night, places)
  slot_is_a_place(places, :sits_out)
  prove every role in 0..max_side_size {
    in_slot(places, range_list(0, places.size), role) == seats_of(night, role)
      and in_slot(places, range_list(0, places.size), max_side_size + role) == seats_of(night, role)
  } by {
    slot_is_a_place(places, :plays(:red, role))
    slot_is_a_place(places, :plays(:blue, role))
  }
}

spec fn seats_of(night: Night, role: Int) -> Int { night.roles.get(role)?.seats else 0 }

pub spec fn Room.is_sized_for(self, night: Night) -> Bool {
  @sizes[bench] == night.spare_friends() and every role in 0..max_side_size {
    @sizes[role] == seats_of(night, role) and @sizes[max_side_size + role] == seats_of(night, role)
  }
}
