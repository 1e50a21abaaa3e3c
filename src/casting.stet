// Lists every team that can fill one side's seats, with the totals that it can have. It fills a
// seat at a time, and keeps each set of friends once, however many ways they can be seated.
part proofs/casting

import ./balance { Rating, Ratings, rates_everyone }
import ./fairness { is_favorite, likes }
import ./night { FriendId, Night, RoleId, max_friends, max_side_size, max_total }
import ./team { Team }
import ./totals { Totals }

pub type Teams = Map<Team, Totals>

// One side of a lineup: each friend's role, if they're on it.
pub type Cast = List<RoleId?>

// A friend who is willing to take a seat, and what they'd add to the team.
data Offer { id: FriendId, rating: Rating, is_favorite: Bool }

// One seat's turn to be filled, with the teams that fill the seats before it.
data Step { role: RoleId, offers: List<Offer>, before: Teams }

pub type Casting {
  friend_count: Size,
  steps: List<Step>,
  pub readonly teams: Teams,
  // What it was listed from, for the claims to name.
  pub readonly night: ProofOnly<Night>,
  pub readonly ratings: ProofOnly<Ratings>,
  seats: ProofOnly<List<RoleId>>,
}
  claim @friend_count == @night.friends.size and @steps.size == @seats.size <= max_side_size
  claim all_have_totals(@teams)
  claim are_seats(@night, @seats) and is_start(list_before(@steps, @teams, 0))
  claim every at, step in @steps {
    step.role == @seats[at] and are_offers(step.offers, @night, @ratings, step.role)
  }
  claim every at, step in @steps {
    all_have_sources(step.before, step.offers, list_before(@steps, @teams, at + 1))
  }

pub fn Casting.list(night: Night, ratings: Ratings) -> Casting {
  proved require rates_everyone(night, ratings) and night.side_size() <= max_side_size
  claim never panics
  claim result.night == night and result.ratings == ratings
  claim every cast: List<RoleId?> {
    if is_side(night, cast) { lists_cast(result.teams, night, ratings, cast) }
  }

  seats = seats_of(night)
  var steps = List<Step>(), teams = Teams()
  teams[Team.empty()] = Totals.of_nobody()
  prove every cast: List<RoleId?> {
    if fills(night, cast, []) { lists_cast(teams, night, ratings, cast) }
  } by {
    nobody_is_listed(teams, night, ratings, cast)
  }

  for at, role in seats {
    // The heart of the proof: every way to fill the seats so far is in the list.
    invariant every cast: List<RoleId?> {
      if fills(night, cast, seats[..at]) { lists_cast(teams, night, ratings, cast) }
    }

    invariant steps.size == at and is_start(list_before(steps, teams, 0)) and all_within(teams, at)

    offers = offers_for(night, ratings, role)
    next = with_seat(teams, offers)
    prove every cast: List<RoleId?> {
      if fills(night, cast, seats[..at + 1]) { lists_cast(next, night, ratings, cast) }
    } by {
      one_more_seat(teams, next, offers, night, ratings, cast, seats[..at], role)
    }

    steps.push(Step { role, offers, before: teams })
    teams = next
  }

  prove every cast: List<RoleId?> { is_side(night, cast) == fills(night, cast, seats) } by {
    side_fills_seats(night, cast, seats)
  }

  Casting {
    friend_count: night.friends.size,
    steps,
    teams,
    night: proof_only(night),
    ratings: proof_only(ratings),
    seats: proof_only(seats),
  }
}

// The role of each seat on a side.
fn seats_of(night: Night) -> List<RoleId> {
  claim are_seats(night, result)

  var seats = List<RoleId>()
  for id, role in night.roles { seats.grow_by(role.seats, id) }
  seats
}

fn offers_for(night: Night, ratings: Ratings, role: RoleId) -> List<Offer> {
  proved require rates_everyone(night, ratings) and role < night.roles.size
  claim are_offers(result, night, ratings, role)

  var offers = List<Offer>()
  for id, friend in night.friends {
    if friend.refused.has(role) { continue }
    offers.push(Offer {
      id,
      rating: ratings[id][role],
      is_favorite: is_favorite(night, ratings, id, role),
    })
  }

  offers
}

fn with_seat(teams: Teams, offers: [Offer]) -> Teams {
  proved require all_within(teams, max_side_size - 1)
  claim never panics
  claim has_all_joined(teams, offers, result) and all_have_sources(teams, offers, result)
  claim if all_have_totals(teams) { all_have_totals(result) }
  claim every players in 0..max_side_size {
    if all_within(teams, players) { all_within(result, players + 1) }
  }

  var next = Teams()
  for team, totals in teams {
    for offer in offers {
      if team.has(offer.id) { continue }
      edit larger = next.get_or_insert_by(team.plus(offer.id), () => Totals.empty())
      larger.add_joined(totals, offer.rating, offer.is_favorite)
    }
  }

  next
}

// A team that's to be cast so that it has this total, and at least this many in a favorite role.
pub data Goal { team: Team, total: Int, favorites: Int }

pub fn Goal.is_in(self, teams: Teams) -> Bool {
  teams.get(@team)?.favorites_at(@total) is some(most) and @favorites <= most
}

// Gives out the roles, for a goal that the list has.
pub fn Casting.cast(self, goal: Goal) -> Cast {
  proved require goal.is_in(@teams) and goal.favorites >= 0
  claim never panics
  claim goal.is_met_by(@night, @ratings, result)

  var cast: Cast = List.filled(@friend_count, none), rest = goal
  for at, step in reverse @steps {
    // The cast so far and the rest of the goal make up the whole of it.
    invariant rest.is_in(list_before(@steps, @teams, at)) and rest.favorites >= at - @steps.size
    invariant fills(@night, cast, @seats[at..])
    invariant total_of(@ratings, cast) + rest.total == goal.total
    invariant favorites_of(@night, @ratings, cast) + rest.favorites == goal.favorites
    invariant every id in 0..max_friends {
      Int(goal.team.has(id)) == Int(rest.team.has(id)) + Int(role_in(cast, id) is not none)
    }

    spec smaller = cast
    (offer, earlier) = step.undo(rest) else panic("each team was made from a smaller one")
    cast[offer.id] = step.role
    proof one_more_player(@night, @ratings, smaller, cast, offer.id, step.role)
    prove @seats[at..] == [step.role] + @seats[at + 1..]
    rest = earlier
  }

  proof side_fills_seats(@night, cast, @seats)
  cast
}

// Finds an offer, and a goal for the seats before it, that lead to this goal.
fn Step.undo(self, goal: Goal) -> (Offer, Goal)? {
  proved require goal.total >= 0 and goal.favorites >= -max_side_size
  claim never panics
  claim if has_source(@before, @offers, goal.team, goal.total, goal.favorites) {
    result is not none
  }

  claim if result is some((offer, earlier)) {
    @offers.has(offer)
      and earlier.is_in(@before)
      and not earlier.team.has(offer.id)
      and earlier.team.plus(offer.id) == goal.team
      and earlier.total == goal.total - offer.rating
      and earlier.favorites == goal.favorites - Int(offer.is_favorite)
  }

  for team, _ in @before {
    for offer in @offers {
      if team.has(offer.id) or team.plus(offer.id) != goal.team { continue }
      earlier = Goal {
        team,
        total: goal.total - offer.rating,
        favorites: goal.favorites - Int(offer.is_favorite),
      }

      if earlier.is_in(@before) { return (offer, earlier) }
    }
  }

  none
}
