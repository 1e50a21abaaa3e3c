// Why each entry of a half's list can be traced back, to places that have its shape and its lead.
part of half

pub spec fn has_no_repeats(ids: [Int]) -> Bool {
  every at, id in ids { not ids[..at].has(id) }
}

pub spec fn agree_on(first: [Place], second: [Place], ids: [Int]) -> Bool {
  every id in ids {
    first.get(id) is not none and first.get(id) == second.get(id)
  }
}

// These friends' places break no rule among themselves, and have this shape and this lead.
pub spec fn is_part(
  shape: Shape,
  lead: Int,
  night: Night,
  ratings: Ratings,
  places: [Place],
  ids: [Int],
) -> Bool {
  shape.vouches_for(night, places, ids) and lead == lead_among(ratings, places, ids)
}

pub spec fn lists(partials: Partials, shape: Shape, lead: Int) -> Bool {
  partials.get(shape) is some(leads) and leads.has(lead)
}

// The list as it was before this step, or after the last.
spec fn list_before(steps: [Step], last: Partials, at: Int) -> Partials {
  if 0 <= at < steps.size { steps[at].before } else { last }
}

spec fn is_start(partials: Partials) -> Bool {
  every shape, leads in partials {
    shape == Shape.empty() and every lead: Lead {
      if leads.has(lead) { lead == 0 }
    }
  }
}

pub spec fn all_within(partials: Partials, room: Room, friend_count: Int) -> Bool {
  every shape, _ in partials { shape.is_within(room, friend_count) }
}

// One of the choices makes this entry from an entry of the earlier list.
spec fn has_source(
  earlier: Partials,
  room: Room,
  turn: Turn,
  choices: [Choice],
  later: Shape,
  lead: Int,
) -> Bool {
  any shape, leads in earlier {
    any choice in choices {
      shape.with_friend(room, turn, choice.place) == later and leads.has(lead - choice.change)
    }
  }
}

spec fn all_have_sources(
  earlier: Partials,
  room: Room,
  turn: Turn,
  choices: [Choice],
  later: Partials,
) -> Bool {
  every shape, leads in later {
    every lead: Lead {
      if leads.has(lead) { has_source(earlier, room, turn, choices, shape, lead) }
    }
  }
}

spec fn Step.leads_to(self, room: Room, later: Partials) -> Bool {
  all_within(@before, room, max_side_size)
    and all_have_sources(@before, room, @turn, @choices, later)
}

spec fn Choice.is_open_to(self, night: Night, ratings: Ratings, id: Int) -> Bool {
  is_willing(night, id, @place) and match @place {
    :plays(:red, role) => @change == ratings.get(id)?.get(role)
    :plays(:blue, role) => -@change == ratings.get(id)?.get(role)
    :sits_out => @change == 0
  }
}

spec fn Step.is_for(self, night: Night, ratings: Ratings, placed: [Int], id: Int) -> Bool {
  @turn.id == id
    and @turn.comes_after(night, placed)
    and every choice in @choices { choice.is_open_to(night, ratings, id) }
}

proof fn redo_step(
  step: Step,
  choice: Choice,
  earlier: Shape,
  later: Shape,
  lead: Int,
  room: Room,
  night: Night,
  ratings: Ratings,
  places: [Place],
  placed: [Int],
) {
  require placed.size < max_side_size, not placed.has(step.turn.id)
  require step.is_for(night, ratings, placed, step.turn.id), step.choices.has(choice)
  require places.get(step.turn.id) == choice.place
  require earlier.with_friend(room, step.turn, choice.place) == later
  require is_part(earlier, lead - choice.change, night, ratings, places, placed)
  claim is_part(later, lead, night, ratings, places, placed + [step.turn.id])

  next_shape_vouches(earlier, later, room, step.turn, night, places, placed)
}
