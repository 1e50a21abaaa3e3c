// Lists the partial lineups of half of the group. Eight friends can be seated in 500 million ways,
// so the list keeps each Shape once, with all the leads that it can have.
part proofs/half

import ./balance { Ratings, max_rating, share }
import ./leads { Lead, Leads }
import ./lineup { Place, is_legal }
import ./night { FriendId, Night, max_side_size }
import ./shape {
  Room, Shape, Turn, empty_describes, has_unplaced, next_friend_fits, prefix_is_held,
}

pub type Partials = Map<Shape, Leads>

// A place that a friend is willing to take, and what that adds to red's lead.
data Choice { place: Place, change: Lead }

// One friend's turn, with the partial lineups of those who came before.
data Step { turn: Turn, choices: List<Choice>, before: Partials }

pub type Half { room: Room, steps: List<Step>, pub readonly partials: Partials }

pub fn Half.list(night: Night, ratings: Ratings, room: Room, members: [FriendId]) -> Half {
  require members.size <= max_side_size
  claim every places: List<Place> {
    if is_legal(night, places) and room.holds(places, members) {
      lists_part(result.partials, night, ratings, places, members)
    }
  }

  var steps = List<Step>(), partials = Partials()
  partials[Shape.empty()] = Leads.level()
  prove every places: List<Place> { Shape.empty().describes(night, places, []) } by {
    empty_describes(night, places)
  }

  for at, id in members {
    invariant every places: List<Place> {
      if is_legal(night, places) and room.holds(places, members) {
        lists_part(partials, night, ratings, places, members[..at])
      }
    }

    turn = turn_of(night, id, members[..at + 1])
    choices = choices_of(night, ratings, id)
    next = with_friend(partials, room, turn, choices)
    prove members[..at + 1] == members[..at] + [id]
    prove every places: List<Place> {
      if is_legal(night, places) and room.holds(places, members) {
        lists_part(next, night, ratings, places, members[..at + 1])
      }
    } by {
      prefix_is_held(room, places, members, at + 1)
      one_more_friend(partials, next, room, turn, choices, night, ratings, places, members[..at])
    }

    steps.push(Step { turn, choices, before: partials })
    partials = next
  }

  Half { room, steps, partials }
}

fn turn_of(night: Night, id: FriendId, placed: [FriendId]) -> Turn {
  claim result.id == id and id < night.friends.size
  claim result.party == night.friends[id].party and result.last_side == night.friends[id].last_side
  claim result.is_party_finished == not has_unplaced(night, placed, result.party)

  party = night.friends[id].party
  var is_party_finished = true
  for other, friend in night.friends {
    if friend.party == party and not placed.has(other) { is_party_finished = false }
  }

  Turn { id, party, last_side: night.friends[id].last_side, is_party_finished }
}

fn choices_of(night: Night, ratings: Ratings, id: FriendId) -> List<Choice> {
  claim every places: List<Place> {
    if is_legal(night, places) and id < places.size { offers(result, ratings, places, id) }
  }

  var choices: List<Choice> = [Choice { place: :sits_out, change: 0 }]
  for role in 0..night.roles.size {
    if night.friends[id].refused.has(role) { continue }
    choices.push(Choice { place: :plays(:red, role), change: ratings[id][role] })
    choices.push(Choice { place: :plays(:blue, role), change: -ratings[id][role] })
  }

  choices
}

fn with_friend(partials: Partials, room: Room, turn: Turn, choices: [Choice]) -> Partials {
  claim every shape, leads in partials {
    every choice in choices {
      if shape.with_friend(room, turn, choice.place) is some(grown) {
        has_shifted(result, grown, leads, choice.change)
      }
    }
  }

  var next = Partials()
  for shape, leads in partials {
    for choice in choices {
      grown = shape.with_friend(room, turn, choice.place) else continue
      next.get_or_insert(grown, Leads.empty()).add_shifted(leads, choice.change)
    }
  }

  next
}

// Writes this half's part of a lineup, given one of its shapes and one of that shape's leads.
pub fn Half.fill_in(self, edit places: [Place], shape: Shape, lead: Lead) {
  var goal = (shape, lead)
  for step in reverse @steps {
    (choice, earlier) =
      step.undo(@room, goal.0, goal.1) else panic("each partial lineup was made from a shorter one")
    places[step.turn.id] = choice.place
    goal = (earlier, goal.1 - choice.change)
  }
}

// Finds a choice, and a shape before it, that lead to this shape and lead.
fn Step.undo(self, room: Room, shape: Shape, lead: Lead) -> (Choice, Shape)? {
  for earlier, leads in @before {
    for choice in @choices {
      if earlier.with_friend(room, @turn, choice.place) == shape
          and leads.has(lead - choice.change) {
        return (choice, earlier)
      }
    }
  }

  none
}
