// Finds the lineup with the least Cost, which is the one that's picked when there's no season,
// likes or --close-enough. Otherwise matchup.stet finds the one with the least Rank.
//
// It meets in the middle: it lists the partial lineups of each half of the group, and joins the two
// that fit together and best cancel each other's lead.
part proofs/search

import ./balance { Cost, Ratings, gap, is_rematch, rates_everyone, repeats }
import ./half {
  Half, Partials, agree_on, all_within, has_no_repeats, is_part, lead_among, lists, lists_part,
}
import ./leads { Lead, Leads, closest_pair }
import ./lineup { Place, is_legal }
import ./night { FriendId, Night, max_side_size }
import ./shape {
  Edge, Room, Shape, are_halves, halves_are_held, halves_count_repeats, halves_meet,
  halves_spot_a_rematch, is_joined_rematch, joined_halves_are_legal, joined_repeats,
  legal_lineup_fills_room,
}

// Returns none if no lineup keeps the rules.
pub fn least_cost_lineup(night: Night, ratings: Ratings) -> List<Place>? {
  proved require rates_everyone(night, ratings)
  claim never panics
  claim if result is some(places) { is_legal(night, places) }

  // No legal lineup has a narrower gap, or the same gap with fewer repeats.
  claim every rival: List<Place> {
    if is_legal(night, rival) {
      result is some(places)
        and gap(ratings, places) <= gap(ratings, rival)
        and if gap(ratings, places) == gap(ratings, rival) {
          repeats(night, places) <= repeats(night, rival)
        }
    }
  }

  // If those both tie, it avoids a rematch.
  claim every rival: List<Place> {
    if result is some(places) and is_rematch(night, places) and is_legal(night, rival) {
      is_rematch(night, rival)
        or gap(ratings, places) < gap(ratings, rival)
        or repeats(night, places) < repeats(night, rival)
    }
  }

  prove every rival: List<Place> {
    if is_legal(night, rival) { Room.of(night) is some(sized) and sized.is_filled_by(rival) }
  } by {
    legal_lineup_fills_room(night, rival)
  }

  room = try Room.of(night)
  (left_ids, right_ids) = split_group(night)
  left = Half.list(night, ratings, room, left_ids)
  right = Half.list(night, ratings, room, right_ids)
  best = best_join(room, left.partials, right.partials)
  prove every rival: List<Place> {
    if is_legal(night, rival) {
      beats(best, gap(ratings, rival), repeats(night, rival), is_rematch(night, rival))
    }
  } by {
    halves_are_held(room, rival, left_ids, right_ids)
    join_beats_lineup(
      best, room, left.partials, right.partials, night, ratings, rival, left_ids, right_ids,
    )
  }

  join = try best
  var places = List.filled(night.friends.size, Place.sits_out)
  left.fill_in(edit places, join.left.shape, join.left.lead)
  right.fill_in(edit places, join.right.shape, join.right.lead)

  // Each half's places have the shape and the lead that were joined, so the whole has their cost.
  prove is_part(join.left.shape, join.left.lead, night, ratings, places, left_ids)
  prove is_part(join.right.shape, join.right.lead, night, ratings, places, right_ids)
  proof joined_halves_are_legal(
    join.left.shape, join.right.shape, room, night, places, left_ids, right_ids,
  )
  proof leads_add_up(ratings, places, left_ids, right_ids)
  proof halves_count_repeats(join.left.shape, join.right.shape, night, places, left_ids, right_ids)
  proof halves_spot_a_rematch(join.left.shape, join.right.shape, night, places, left_ids, right_ids)
  places
}

// Any split and any order give the least cost. There are far fewer shapes if each party is placed
// in one go, and if last night's teammates are in the same half.
fn split_group(night: Night) -> (List<FriendId>, List<FriendId>) {
  claim are_halves(night.friends.size, result.0, result.1)
  claim has_no_repeats(result.0) and has_no_repeats(result.1)
  claim every id in result.0 { id < night.friends.size and not result.1.has(id) }
  claim every id in result.1 { id < night.friends.size }
  claim result.0.size <= max_side_size and result.1.size <= max_side_size

  ids: List<FriendId> = List.filled_by(night.friends.size, id => id)
  prove ids == range_list(0, night.friends.size)
  order = ids.sorted_by(id => {
    party = night.friends[id].party
    (last_night_rank(night, party), party)
  })

  middle = order.size / 2
  prove order[..middle] + order[middle..] == order
  (order[..middle], order[middle..])
}

// Parties from last night's red side come first, and those from its blue side last.
fn last_night_rank(night: Night, party: FriendId) -> Int {
  night.friends.count(friend => friend.party == party and friend.last_side == :blue)
    - night.friends.count(friend => friend.party == party and friend.last_side == :red)
}

data Partial { shape: Shape, lead: Lead }
data Join { left: Partial, right: Partial, cost: Cost }

fn best_join(room: Room, left: Partials, right: Partials) -> Join? {
  proved require all_within(left, room, max_side_size)
  claim never panics
  claim if result is some(join) { join.is_from(room, left, right) }
  claim every first, first_leads in left {
    every second, second_leads in right {
      if first.edge.fits(second.edge, room) {
        beats_pair(result, first, first_leads, second, second_leads)
      }
    }
  }

  by_edge = shapes_by_edge(right)
  var best: Join? = none
  for shape, leads in left {
    invariant if best is some(join) { join.is_from(room, left, right) }
    invariant every first, first_leads in left {
      every second, second_leads in right {
        if not _rest.has(first) and first.edge.fits(second.edge, room) {
          beats_pair(best, first, first_leads, second, second_leads)
        }
      }
    }

    others = by_edge.get(shape.edge.counterpart(room)) else continue
    best = better(best, best_join_for(shape, leads, others, right))
  }

  best
}

fn best_join_for(shape: Shape, leads: Leads, others: [Shape], right: Partials) -> Join? {
  claim if result is some(join) {
    join.is_priced()
      and join.left.shape == shape
      and leads.has(join.left.lead)
      and others.has(join.right.shape)
      and lists(right, join.right.shape, join.right.lead)
  }

  claim every other, other_leads in right {
    if others.has(other) { beats_pair(result, shape, leads, other, other_leads) }
  }

  var best: Join? = none
  for at, other in others {
    invariant every each, each_leads in right {
      if others[..at].has(each) { beats_pair(best, shape, leads, each, each_leads) }
    }

    best = better(best, closest_join(shape, leads, other, right[other]))
  }

  best
}

fn closest_join(left: Shape, left_leads: Leads, right: Shape, right_leads: Leads) -> Join? {
  claim beats_pair(result, left, left_leads, right, right_leads)

  (left_lead, right_lead) = try closest_pair(left_leads, right_leads)
  Join {
    left: Partial { shape: left, lead: left_lead },
    right: Partial { shape: right, lead: right_lead },
    cost: Cost {
      gap: (left_lead + right_lead).abs(),
      repeats: joined_repeats(left, right),
      is_rematch: is_joined_rematch(left, right),
    },
  }
}

// The first wins a tie.
fn better(first: Join?, second: Join?) -> Join? {
  (some(a), some(b)) = (first, second) else return (first else second)
  if a.cost <= b.cost { a } else { b }
}

fn shapes_by_edge(partials: Partials) -> Map<Edge, List<Shape>> {
  claim every edge, shapes in result {
    every shape in shapes { shape.edge == edge and partials.has(shape) }
  }

  claim every shape, _ in partials { result.get(shape.edge) is some(shapes) and shapes.has(shape) }

  var by_edge = Map<Edge, List<Shape>>()
  for shape, _ in partials { by_edge.get_or_insert(shape.edge, []).push(shape) }
  by_edge
}
