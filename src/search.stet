// Finds the best lineup by meeting in the middle: it lists the partial lineups of each half of the
// group, and joins the two that fit together and best cancel each other's lead.
import ./balance { Cost, Ratings }
import ./half { Half, Partials }
import ./leads { Lead, closest_pair }
import ./lineup { Place, find_fault, is_legal }
import ./night { FriendId, Night }
import ./shape { Edge, Room, Shape, joined_repeats }

// Returns none if no lineup keeps the rules.
pub fn best_lineup(night: Night, ratings: Ratings) -> List<Place>? {
  claim if result is some(places) { is_legal(night, places) }

  room = try Room.of(night)
  order = placing_order(night)
  left = Half.list(night, ratings, room, order[..order.size / 2])
  right = Half.list(night, ratings, room, order[order.size / 2..])
  join = try best_join(room, left.partials, right.partials)

  var places = List.filled(night.friends.size, Place.sits_out)
  left.fill_in(edit places, join.left.shape, join.left.lead)
  right.fill_in(edit places, join.right.shape, join.right.lead)
  if find_fault(night, places) is not none { panic("halves that fit make a legal lineup") }
  places
}

// Any order gives a best lineup. There are far fewer shapes if each party is placed in one go, and
// if last night's teammates are in the same half.
fn placing_order(night: Night) -> List<FriendId> {
  ids: List<FriendId> = List.filled_by(night.friends.size, id => id)
  ids.sorted_by(id => {
    party = night.friends[id].party
    (last_night_rank(night, party), party)
  })
}

// Parties from last night's red side come first, and those from its blue side last.
fn last_night_rank(night: Night, party: FriendId) -> Int {
  night.friends.count(friend => friend.party == party and friend.last_side == :blue)
    - night.friends.count(friend => friend.party == party and friend.last_side == :red)
}

data Partial { shape: Shape, lead: Lead }
data Join { left: Partial, right: Partial, cost: Cost }

fn best_join(room: Room, left: Partials, right: Partials) -> Join? {
  by_edge = shapes_by_edge(right)
  var best: Join? = none
  for shape, leads in left {
    for other in by_edge.get(shape.edge.counterpart(room)) else continue {
      (lead, other_lead) = closest_pair(leads, right[other]) else continue
      cost = Cost { gap: (lead + other_lead).abs(), repeats: joined_repeats(shape, other) }
      if best is some(join) and join.cost <= cost { continue }
      best = Join {
        left: Partial { shape, lead },
        right: Partial { shape: other, lead: other_lead },
        cost,
      }
    }
  }

  best
}

fn shapes_by_edge(partials: Partials) -> Map<Edge, List<Shape>> {
  var by_edge = Map<Edge, List<Shape>>()
  for shape, _ in partials { by_edge.get_or_insert(shape.edge, []).push(shape) }
  by_edge
}
