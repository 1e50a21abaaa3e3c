// Why the best join is a real one, and is at least as good as every legal lineup.
part of search

spec fn Join.is_priced(self) -> Bool {
  @cost.gap == (@left.lead + @right.lead).abs()
    and @cost.repeats == joined_repeats(@left.shape, @right.shape)
    and @cost.is_rematch == is_joined_rematch(@left.shape, @right.shape)
}

// It joins an entry from each list, the two fit together, and its cost is theirs.
spec fn Join.is_from(self, room: Room, left: Partials, right: Partials) -> Bool {
  lists(left, @left.shape, @left.lead)
    and lists(right, @right.shape, @right.lead)
    and @left.shape.edge.fits(@right.shape.edge, room)
    and @is_priced()
}

spec fn beats(join: Join?, gap: Int, repeats: Int, is_rematch: Bool) -> Bool {
  join is some(best)
    and (best.cost.gap < gap or best.cost.gap == gap and best.cost.repeats <= repeats)
    and if best.cost.gap == gap and best.cost.repeats == repeats and best.cost.is_rematch {
      is_rematch
    }
}

// The join is at least as good as any that these two shapes can make.
spec fn beats_pair(
  join: Join?,
  first: Shape,
  first_leads: Leads,
  second: Shape,
  second_leads: Leads,
) -> Bool {
  every a: Lead, b: Lead {
    if first_leads.has(a) and second_leads.has(b) {
      beats(join, (a + b).abs(), joined_repeats(first, second), is_joined_rematch(first, second))
    }
  }
}

proof fn leads_add_up(ratings: Ratings, places: [Place], left: [Int], right: [Int]) {
  require are_halves(places.size, left, right)
  claim (lead_among(ratings, places, left) + lead_among(ratings, places, right)).abs()
    == gap(ratings, places)

  prove lead_among(ratings, places, left) + lead_among(ratings, places, right)
    == lead_among(ratings, places, range_list(0, places.size))
}

proof fn join_beats_lineup(
  join: Join?,
  room: Room,
  left: Partials,
  right: Partials,
  night: Night,
  ratings: Ratings,
  places: [Place],
  left_ids: [Int],
  right_ids: [Int],
) {
  require is_legal(night, places), room.is_filled_by(places)
  require are_halves(places.size, left_ids, right_ids)
  require left_ids.size <= max_side_size, right_ids.size <= max_side_size
  require lists_part(left, night, ratings, places, left_ids)
  require lists_part(right, night, ratings, places, right_ids)
  require every first, first_leads in left {
    every second, second_leads in right {
      if first.edge.fits(second.edge, room) {
        beats_pair(join, first, first_leads, second, second_leads)
      }
    }
  }

  claim beats(join, gap(ratings, places), repeats(night, places), is_rematch(night, places))

  leads_add_up(ratings, places, left_ids, right_ids)
  prove every first, first_leads in left {
    every second, second_leads in right {
      if first.describes(night, places, left_ids)
          and first_leads.has(lead_among(ratings, places, left_ids))
          and second.describes(night, places, right_ids)
          and second_leads.has(lead_among(ratings, places, right_ids)) {
        beats(join, gap(ratings, places), repeats(night, places), is_rematch(night, places))
      }
    }
  } by {
    halves_meet(first, second, room, night, places, left_ids, right_ids)
    halves_count_repeats(first, second, night, places, left_ids, right_ids)
    halves_spot_a_rematch(first, second, night, places, left_ids, right_ids)
  }
}
