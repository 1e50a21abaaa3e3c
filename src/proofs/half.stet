// Why a half's list has its part of every legal lineup.
part of half

spec fn change_at(ratings: Ratings, places: [Place], id: Int) -> Int {
  share(ratings, places, id, :red) - share(ratings, places, id, :blue)
}

// Red's lead among these friends alone.
pub spec fn lead_among(ratings: Ratings, places: [Place], ids: [Int]) -> Int {
  claim -max_rating * ids.size <= result <= max_rating * ids.size

  ids.sum(id => change_at(ratings, places, id))
}

// The list has the shape and the lead that these friends have in this lineup.
pub spec fn lists_part(
  partials: Partials,
  night: Night,
  ratings: Ratings,
  places: [Place],
  ids: [Int],
) -> Bool {
  any shape, leads in partials {
    shape.describes(night, places, ids) and leads.has(lead_among(ratings, places, ids))
  }
}

// The later list has this shape, with each of these leads changed by this much.
spec fn has_shifted(later: Partials, shape: Shape, leads: Leads, change: Lead) -> Bool {
  later.get(shape) is some(grown) and every lead: Lead {
    if leads.has(lead - change) { grown.has(lead) }
  }
}

spec fn offers(choices: [Choice], ratings: Ratings, places: [Place], id: Int) -> Bool {
  any choice in choices {
    places.get(id) == choice.place and choice.change == change_at(ratings, places, id)
  }
}

proof fn one_more_friend(
  earlier: Partials,
  later: Partials,
  room: Room,
  turn: Turn,
  choices: [Choice],
  night: Night,
  ratings: Ratings,
  places: [Place],
  placed: [Int],
) {
  require is_legal(night, places), placed.size < max_side_size
  require turn.comes_after(night, placed), room.holds(places, placed + [turn.id])
  require lists_part(earlier, night, ratings, places, placed),
    offers(choices, ratings, places, turn.id)
  require every shape, leads in earlier {
    every choice in choices {
      if shape.with_friend(room, turn, choice.place) is some(grown) {
        has_shifted(later, grown, leads, choice.change)
      }
    }
  }

  claim lists_part(later, night, ratings, places, placed + [turn.id])

  lead = lead_among(ratings, places, placed)
  change = change_at(ratings, places, turn.id)
  prove every shape, leads in earlier {
    if shape.describes(night, places, placed) and leads.has(lead) {
      lists_part(later, night, ratings, places, placed + [turn.id])
    }
  } by {
    next_friend_fits(shape, room, turn, night, places, placed)
    prove shape.with_friend(room, turn, places[turn.id]) is some(grown)
      and has_shifted(later, grown, leads, change)
  }
}
