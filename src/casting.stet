// Lists every team that can fill one side's seats, with the totals that it can have. It fills a
// seat at a time, and keeps each set of friends once, however many ways they can be seated.
import ./balance { Rating, Ratings, rates_everyone }
import ./fairness { is_favorite }
import ./night { FriendId, Night, RoleId, max_side_size }
import ./team { Team }
import ./totals { Totals }

pub type Teams = Map<Team, Totals>

// One side of a lineup: each friend's role, if they're on it.
pub type Cast = List<RoleId?>

// A friend who is willing to take a seat, and what they'd add to the team.
data Offer { id: FriendId, rating: Rating, is_favorite: Bool }

// One seat's turn to be filled, with the teams that fill the seats before it.
data Step { role: RoleId, offers: List<Offer>, before: Teams }

pub type Casting { friend_count: Size, steps: List<Step>, pub readonly teams: Teams }

pub fn Casting.list(night: Night, ratings: Ratings) -> Casting {
  proved require rates_everyone(night, ratings) and night.side_size() <= max_side_size

  var steps = List<Step>(), teams = Teams()
  teams[Team.empty()] = Totals.of_nobody()
  for role in seats_of(night) {
    offers = offers_for(night, ratings, role)
    next = with_seat(teams, offers)
    steps.push(Step { role, offers, before: teams })
    teams = next
  }

  Casting { friend_count: night.friends.size, steps, teams }
}

// The role of each seat on a side.
fn seats_of(night: Night) -> List<RoleId> {
  var seats = List<RoleId>()
  for id, role in night.roles { seats.grow_by(role.seats, id) }
  seats
}

fn offers_for(night: Night, ratings: Ratings, role: RoleId) -> List<Offer> {
  proved require rates_everyone(night, ratings) and role < night.roles.size

  var offers = List<Offer>()
  for id, friend in night.friends {
    if friend.refused.has(role) { continue }
    offers.push(Offer {
      id,
      rating: ratings[id][role],
      is_favorite: is_favorite(night, ratings, id, role),
    })
  }

  offers
}

fn with_seat(teams: Teams, offers: [Offer]) -> Teams {
  var next = Teams()
  for team, totals in teams {
    for offer in offers {
      if team.has(offer.id) { continue }
      edit larger = next.get_or_insert_by(team.plus(offer.id), () => Totals.empty())
      larger.add_joined(totals, offer.rating, offer.is_favorite)
    }
  }

  next
}

// A team that's to be cast so that it has this total, and at least this many in a favorite role.
pub data Goal { team: Team, total: Int, favorites: Int }

pub fn Goal.is_in(self, teams: Teams) -> Bool {
  teams.get(@team)?.favorites_at(@total) is some(most) and @favorites <= most
}

// Gives out the roles, for a goal that the list has.
pub fn Casting.cast(self, goal: Goal) -> Cast {
  proved require goal.is_in(@teams)

  var cast: Cast = List.filled(@friend_count, none), rest = goal
  for step in reverse @steps {
    (offer, earlier) = step.undo(rest) else panic("each team was made from a smaller one")
    cast[offer.id] = step.role
    rest = earlier
  }

  cast
}

// Finds an offer, and a goal for the seats before it, that lead to this goal.
fn Step.undo(self, goal: Goal) -> (Offer, Goal)? {
  for team, _ in @before {
    for offer in @offers {
      if team.has(offer.id) or team.plus(offer.id) != goal.team { continue }
      earlier = Goal {
        team,
        total: goal.total - offer.rating,
        favorites: goal.favorites - Int(offer.is_favorite),
      }

      if earlier.is_in(@before) { return (offer, earlier) }
    }
  }

  none
}
