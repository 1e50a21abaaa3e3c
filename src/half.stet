// Lists the partial lineups of half of the group. Eight friends can be seated in 500 million ways,
// so the list keeps each Shape once, with all the leads that it can have.
part proofs/half, proofs/tracing

import ./balance { Ratings, rates_everyone, share }
import ./leads { Lead, Leads }
import ./lineup { Place, is_legal }
import ./night { FriendId, Night, max_rating, max_side_size }
import ./shape {
  Room, Shape, Turn, empty_describes, has_unplaced, is_willing, next_friend_fits,
  next_shape_vouches, prefix_is_held,
}

pub type Partials = Map<Shape, Leads>

// A place that a friend is willing to take, and what that adds to red's lead.
data Choice { place: Place, change: Lead }

// One friend's turn, with the partial lineups of those who came before.
data Step { turn: Turn, choices: List<Choice>, before: Partials }

pub type Half {
  room: Room,
  steps: List<Step>,
  pub readonly partials: Partials,
  // What it was listed from, for the claims to name.
  pub readonly night: ProofOnly<Night>,
  pub readonly ratings: ProofOnly<Ratings>,
  pub readonly members: ProofOnly<List<FriendId>>,
}
  claim @steps.size == @members.size and @members.size <= max_side_size and has_no_repeats(@members)
  claim is_start(list_before(@steps, @partials, 0))
  claim every at, step in @steps { step.is_for(@night, @ratings, @members[..at], @members[at]) }
  claim every at, step in @steps { step.leads_to(@room, list_before(@steps, @partials, at + 1)) }

pub fn Half.list(night: Night, ratings: Ratings, room: Room, members: [FriendId]) -> Half {
  require members.size <= max_side_size
  proved require has_no_repeats(members) and every id in members { id < night.friends.size }
  proved require rates_everyone(night, ratings)
  claim never panics
  claim all_within(result.partials, room, max_side_size)
  claim result.night == night and result.ratings == ratings and result.members == members
  claim every places: List<Place> {
    if is_legal(night, places) and room.holds(places, members) {
      lists_part(result.partials, night, ratings, places, members)
    }
  }

  var steps = List<Step>(), partials = Partials()
  partials[Shape.empty()] = Leads.level()
  prove every places: List<Place> { Shape.empty().describes(night, places, []) } by {
    empty_describes(night, places)
  }

  for at, id in members {
    invariant every places: List<Place> {
      if is_legal(night, places) and room.holds(places, members) {
        lists_part(partials, night, ratings, places, members[..at])
      }
    }

    invariant steps.size == at and is_start(list_before(steps, partials, 0))
    invariant every each, step in steps {
      step.is_for(night, ratings, members[..each], members[each])
    }

    invariant all_within(partials, room, at)
    invariant every each, step in steps {
      step.leads_to(room, list_before(steps, partials, each + 1))
    }

    turn = turn_of(night, id, members[..at + 1])
    choices = choices_of(night, ratings, id)
    next = with_friend(partials, room, turn, choices)
    prove members[..at + 1] == members[..at] + [id]
    prove every places: List<Place> {
      if is_legal(night, places) and room.holds(places, members) {
        lists_part(next, night, ratings, places, members[..at + 1])
      }
    } by {
      prefix_is_held(room, places, members, at + 1)
      one_more_friend(partials, next, room, turn, choices, night, ratings, places, members[..at])
    }

    steps.push(Step { turn, choices, before: partials })
    partials = next
  }

  Half {
    room,
    steps,
    partials,
    night: proof_only(night),
    ratings: proof_only(ratings),
    members: proof_only(members),
  }
}

fn turn_of(night: Night, id: FriendId, placed: [FriendId]) -> Turn {
  claim result.id == id and id < night.friends.size
  claim result.party == night.friends[id].party and result.last_side == night.friends[id].last_side
  claim result.is_party_finished == not has_unplaced(night, placed, result.party)

  party = night.friends[id].party
  var is_party_finished = true
  for other, friend in night.friends {
    if friend.party == party and not placed.has(other) { is_party_finished = false }
  }

  Turn { id, party, last_side: night.friends[id].last_side, is_party_finished }
}

fn choices_of(night: Night, ratings: Ratings, id: FriendId) -> List<Choice> {
  claim if id < night.friends.size {
    every choice in result { choice.is_open_to(night, ratings, id) }
  }

  claim every places: List<Place> {
    if is_legal(night, places) and id < places.size { offers(result, ratings, places, id) }
  }

  var choices: List<Choice> = [Choice { place: :sits_out, change: 0 }]
  for role in 0..night.roles.size {
    if night.friends[id].refused.has(role) { continue }
    choices.push(Choice { place: :plays(:red, role), change: ratings[id][role] })
    choices.push(Choice { place: :plays(:blue, role), change: -ratings[id][role] })
  }

  choices
}

fn with_friend(partials: Partials, room: Room, turn: Turn, choices: [Choice]) -> Partials {
  proved require all_within(partials, room, max_side_size)
  claim never panics
  claim all_have_sources(partials, room, turn, choices, result)
  claim every count in 0..max_side_size {
    if all_within(partials, room, count) { all_within(result, room, count + 1) }
  }

  claim every shape, leads in partials {
    every choice in choices {
      if shape.with_friend(room, turn, choice.place) is some(grown) {
        has_shifted(result, grown, leads, choice.change)
      }
    }
  }

  var next = Partials()
  for shape, leads in partials {
    for choice in choices {
      grown = shape.with_friend(room, turn, choice.place) else continue
      next.get_or_insert(grown, Leads.empty()).add_shifted(leads, choice.change)
    }
  }

  next
}

// Writes this half's part of a lineup, given one of its shapes and one of that shape's leads.
pub fn Half.fill_in(self, edit places: [Place], shape: Shape, lead: Lead) {
  proved require lists(@partials, shape, lead) and places.size == @night.friends.size
  claim never panics
  claim every id, place in places {
    @members.any(member => member == id) or place == (old places)[id]
  }

  claim every lineup: List<Place> {
    if agree_on(lineup, places, @members) {
      is_part(shape, lead, @night, @ratings, lineup, @members)
    }
  }

  var goal = (shape, lead)
  for at, step in reverse @steps {
    invariant lists(list_before(@steps, @partials, at), goal.0, goal.1)

    // However the earlier friends reach the goal, the places written so far finish the job.
    invariant every lineup: List<Place> {
      if agree_on(lineup, places, @members[at..])
          and is_part(goal.0, goal.1, @night, @ratings, lineup, @members[..at]) {
        is_part(shape, lead, @night, @ratings, lineup, @members)
      }
    }

    spec later_places = places
    (choice, earlier) =
      step.undo(@room, goal.0, goal.1) else panic("each partial lineup was made from a shorter one")
    places[step.turn.id] = choice.place
    prove @members[..at + 1] == @members[..at] + [step.turn.id]
    prove @members[at..] == [step.turn.id] + @members[at + 1..]
    prove every lineup: List<Place> {
      if agree_on(lineup, places, @members[at..])
          and is_part(earlier, goal.1 - choice.change, @night, @ratings, lineup, @members[..at]) {
        agree_on(lineup, later_places, @members[at + 1..])
          and is_part(goal.0, goal.1, @night, @ratings, lineup, @members[..at + 1])
      }
    } by {
      redo_step(
        step,
        choice,
        earlier,
        goal.0,
        goal.1,
        @room,
        @night,
        @ratings,
        lineup,
        @members[..at],
      )
    }

    goal = (earlier, goal.1 - choice.change)
  }

  prove every lineup: List<Place> { is_part(goal.0, goal.1, @night, @ratings, lineup, []) }
}

// Finds a choice, and a shape before it, that lead to this shape and lead.
fn Step.undo(self, room: Room, shape: Shape, lead: Lead) -> (Choice, Shape)? {
  proved require all_within(@before, room, max_side_size)
  claim never panics
  claim if has_source(@before, room, @turn, @choices, shape, lead) { result is not none }
  claim if result is some((choice, earlier)) {
    @choices.has(choice)
      and earlier.with_friend(room, @turn, choice.place) == shape
      and lists(@before, earlier, lead - choice.change)
  }

  for earlier, leads in @before {
    for choice in @choices {
      if earlier.with_friend(room, @turn, choice.place) == shape
          and leads.has(lead - choice.change) {
        return (choice, earlier)
      }
    }
  }

  none
}
