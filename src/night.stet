// Who has come tonight, what they've asked for, and which roles the game needs.

pub const max_friends = 16
pub const max_side_size = max_friends / 2
pub const max_rating = 100

// The most that a side can be rated, and so the widest gap that there can be.
pub const max_total = max_side_size * max_rating

// Positions in a Night's lists. Each role has a seat, so there are no more roles than a side holds.
pub type FriendId = Int where 0 <= it < max_friends
pub type RoleId = Int where 0 <= it < max_side_size

pub type Side = red | blue

pub table opposite(side: Side?) -> Side? {
  some(:red)  => :blue
  some(:blue) => :red
  none        => none
}

// How many friends play a role on each side.
pub type Seats = Int where 1 <= it <= max_side_size
pub data Role { name: Text, seats: Seats }

// Tonight's file says nothing of `played` or `streak`, so they hold mere defaults until
// `scores.apply` and `season.apply` fill them in. With a season, that also gives `last_side`.
pub data Friend {
  name: Text,
  refused: List<RoleId> = [],
  liked: List<RoleId> = [],
  played: List<RoleId> = [],  // The roles that they have a score in. Other ratings are a guess.
  party: FriendId,            // Friends who asked to stay together have the same party.
  last_side: Side? = none,    // This is none if they didn't play last night.
  streak: Size = 0,           // The nights that they've played since they last sat out.
}

// The widest gap that counts as even.
pub type Leeway = Int where 0 <= it <= max_total

pub data Night {
  roles: List<Role>,
  friends: List<Friend>,
  has_season: Bool = false,
  close_enough: Leeway? = none,
} where roles.size <= max_side_size and friends.size <= max_friends

// Whether turns on the bench and favorite roles count when lineups are compared.
pub fn Night.weighs_fairness(self) -> Bool {
  claim result
    == (@has_season
      or @close_enough is not none
      or any friend in @friends { friend.liked.size > 0 })

  @has_season or @close_enough is not none or @friends.any(friend => not friend.liked.is_empty())
}

pub fn Night.side_size(self) -> Int { @roles.sum(role => role.seats) }

// How many friends have to sit out. This is negative if too few have come.
pub fn Night.spare_friends(self) -> Int { @friends.size - 2 * @side_size() }

// These friends asked to stay together, and no side has room for them all.
pub spec fn Night.is_too_large(self, party: Int) -> Bool {
  @friends.count(friend => friend.party == party) > @side_size()
}
