// Tonight's lineup beside the old draft, or the reason that there's no lineup.
import ./balance { Cost, Ratings, gap, is_rematch, rates_everyone, repeats }
import ./fairness { benched_streaks, favorites, is_as_fair }
import ./lineup { Fault, Place, find_fault, has_known_roles, is_legal, side_is_full }
import ./matchup
import ./night { Leeway, FriendId, Night }
import ./parties { Party }
import ./search

pub type Outcome {
  pub readonly night: Night,
  pub readonly ratings: Ratings,
  pub readonly places: List<Place>,
  pub readonly cost: Cost,
  pub readonly favorites: Int,
  pub readonly old_places: List<Place>,
  pub readonly old_cost: Cost,
  pub readonly old_fault: Fault?,
}
  claim is_legal(@night, @places)
  claim (@old_fault is none) == is_legal(@night, @old_places)
  claim if @old_fault is some(fault) { fault.is_in(@night, @old_places) }
  claim @cost.gap == gap(@ratings, @places) and @old_cost.gap == gap(@ratings, @old_places)
  claim @cost.repeats == repeats(@night, @places)
  claim @favorites == favorites(@night, @ratings, @places)
  // Whatever the old script drafted, it's never both legal and more even.
  claim if is_legal(@night, @old_places) { @cost.gap <= @old_cost.gap }

// Those who are told that they sit out, because their party is too large, really do.
pub proof fn large_parties_sit_out(night: Night, places: [Place], id: FriendId) {
  require is_legal(night, places), id < night.friends.size
  claim if night.is_too_large(night.friends[id].party) { places[id] == :sits_out }

  if places[id] is :plays(side, _) { side_is_full(night, places, side) }
}

pub type NoLineup =
  | too_few_friends(needed: Int, present: Int)
  | too_few_willing(role: Text, needed: Int, willing: Int)
  | parties_too_large(List<Party>, side_size: Int, bench_size: Int)
  | wishes_conflict

pub NoLineup is Shown {
  fn text(self) -> LogLine {
    match self {
      :too_few_friends(needed, present) =>
        "the roles need {needed} friends, but there are {present}"
      :too_few_willing(role, needed, willing) =>
        "{needed} friends have to play {role}, but {willing} will"
      :parties_too_large(large, side_size, bench_size) => {
        var words: LogLine = ""
        for at, party in large {
          words.add(if at == 0 { "{party} asked to stay together, " } else { "as did {party}, " })
        }

        words.add(
          "and they outnumber both a side ({side_size}) and those who sit out ({bench_size})"
        )
        words
      }
      :wishes_conflict =>
        "the roles can't be covered with these refusals and requests to stay together"
    }
  }
}

pub fn decide(night: Night, ratings: Ratings, old_places: [Place]) -> Outcome {
  require old_places.size == night.friends.size
  proved require rates_everyone(night, ratings) and has_known_roles(night, old_places)
  claim never panics
  claim terminates
  claim if succeeds {
    result.night == night and result.ratings == ratings and result.old_places == old_places
  }

  // The friends are only sent home if nothing works, and otherwise nothing works better. No lineup
  // can win by being wider than a legal old draft.
  claim every rival: List<Place> {
    if is_legal(night, rival) {
      succeeds
        and if night.weighs_fairness() {
          is_as_fair(night, ratings, night.close_enough else 0, result.places, rival)
            or is_legal(night, old_places) and gap(ratings, rival) > gap(ratings, old_places)
        } else {
          result.cost.gap < gap(ratings, rival) or result.cost.repeats <= repeats(night, rival)
        }
    }
  }

  // The gap is the narrowest that there is, unless it's one that they called close enough.
  claim every rival: List<Place> {
    if succeeds and is_legal(night, rival) {
      result.cost.gap <= gap(ratings, rival)
        or night.close_enough is some(widest) and result.cost.gap <= widest
    }
  }

  // They only get last night's teams again if any other teams would be less even.
  claim every rival: List<Place> {
    if succeeds and is_rematch(night, result.places) and is_legal(night, rival) {
      is_rematch(night, rival) or result.cost.gap < gap(ratings, rival)
    }
  }

  // They take turns: nothing that's as even, other than a rematch, sits out longer streaks.
  claim every rival: List<Place> {
    if succeeds and night.has_season and is_legal(night, rival) and not is_rematch(night, rival) {
      result.cost.gap < gap(ratings, rival)
        or benched_streaks(night, rival) <= benched_streaks(night, result.places)
    }
  }

  claim if succeeds and night.weighs_fairness() { lineup.starts_with_red(result.places) }

  old_cost = balance.cost(night, ratings, old_places)
  old_fault = find_fault(night, old_places)
  found = if night.weighs_fairness() {
    matchup.fairest_lineup(night, ratings, leeway(night, old_cost.gap, old_fault))
  } else {
    search.least_cost_lineup(night, ratings)
  }

  places = found else fail why_no_lineup(night)
  prove every rival: List<Place> {
    if is_rematch(night, places) and is_legal(night, rival) {
      repeats(night, rival) <= repeats(night, places)
    }
  } by {
    balance.rematch_repeats_most(night, places, rival)
  }

  Outcome {
    night,
    ratings,
    places,
    cost: balance.cost(night, ratings, places),
    favorites: fairness.count_favorites(night, ratings, places),
    old_places,
    old_cost,
    old_fault,
  }
}

// The widest gap that counts as even. Whatever is close enough, it can't be wider than a legal old
// draft's.
fn leeway(night: Night, old_gap: Int, old_fault: Fault?) -> Leeway {
  asked = night.close_enough else 0
  if old_fault is none { min(asked, old_gap) } else { asked }
}

// The gap that took the place of the one that they called close enough, if any did.
pub fn Outcome.lowered_to(self) -> Leeway? {
  claim (result is not none)
    == (@night.close_enough is some(asked)
      and is_legal(@night, @old_places)
      and gap(@ratings, @old_places) < asked)
  claim if result is some(used) { used == gap(@ratings, @old_places) }

  asked = try @night.close_enough
  used = leeway(@night, @old_cost.gap, @old_fault)
  if used < asked { used } else { none }
}

// Names a simple cause if there is one, so that the friends know what to change.
fn why_no_lineup(night: Night) -> NoLineup {
  claim if result is :too_few_friends(needed, present) {
    present == night.friends.size
      and present < needed
      and needed == 2 * night.roles.sum(role => role.seats)
  }

  claim if result is :too_few_willing(name, needed, willing) {
    any id, role in night.roles {
      role.name == name
        and willing < needed
        and needed == 2 * role.seats
        and willing == night.friends.size - night.friends.count(friend => friend.refused.has(id))
    }
  }

  // The wishes are only blamed if enough friends have come.
  claim result is :too_few_friends(_, _)
    or night.friends.size >= 2 * night.roles.sum(role => role.seats)

  // Parties are only blamed if there's no room for them, and each role has enough who'll play it.
  claim if result is :parties_too_large(large, side_size, bench_size) {
    large == parties.too_large(night)
      and side_size == night.roles.sum(role => role.seats)
      and bench_size == night.friends.size - 2 * side_size
      and large.sum(party => party.names.size) > bench_size
      and every id, role in night.roles {
        night.friends.count(friend => not friend.refused.has(id)) >= 2 * role.seats
      }
  }

  // The wishes are only blamed as a whole if each party fits on a side or on the bench.
  claim if result is :wishes_conflict {
    every friend in night.friends {
      not night.is_too_large(friend.party)
        or night.friends.count(other => other.party == friend.party) <= night.spare_friends()
    }
  }

  if night.spare_friends() < 0 {
    return :too_few_friends(2 * night.side_size(), night.friends.size)
  }

  for id, role in night.roles {
    willing = night.friends.count(friend => not friend.refused.has(id))
    if willing < 2 * role.seats { return :too_few_willing(role.name, 2 * role.seats, willing) }
  }

  // Every party that's too large for a side has to sit out, so they share the bench.
  large = parties.too_large(night)
  if large.sum(party => party.names.size) > night.spare_friends() {
    return :parties_too_large(large, night.side_size(), night.spare_friends())
  }

  :wishes_conflict
}
