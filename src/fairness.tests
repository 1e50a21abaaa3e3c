import ./night { Role }

const roles: List<Role> = List.filled(3, Role { name: "role", seats: 1 })

fn favorites_of(friend: Friend, row: List<balance.Rating>) -> List<RoleId> {
  all: List<RoleId> = [0, 1, 2]
  all.filter(role => is_favorite(Night { roles, friends: [friend] }, [row], 0, role))
}

const ann = Friend { name: "Ann", party: 0, played: [0, 1, 2] }

test "the roles that a friend lists are their only favorites, however they're rated" {
  expect favorites_of(Friend { ..ann, liked: [2, 0] }, [10, 90, 20]) == [0, 2]
}

test "a friend who lists none likes their best roles, of those that they haven't refused" {
  expect favorites_of(ann, [10, 90, 20]) == [1]
  expect favorites_of(ann, [90, 10, 90]) == [0, 2]
  expect favorites_of(Friend { ..ann, refused: [1] }, [10, 90, 20]) == [2]
  expect favorites_of(Friend { ..ann, refused: [1] }, [0, 0, 0]) == [0, 2]
  expect favorites_of(Friend { ..ann, refused: [0, 1, 2] }, [10, 90, 20]) == []
}

test "a role that a friend hasn't played only counts if it's listed, or they've played none" {
  expect favorites_of(Friend { ..ann, played: [0, 2] }, [10, 50, 20]) == [2]
  expect favorites_of(Friend { ..ann, played: [0] }, [50, 50, 50]) == [0]
  expect favorites_of(Friend { ..ann, played: [0], liked: [1] }, [90, 50, 50]) == [1]
  expect favorites_of(Friend { ..ann, played: [] }, [50, 50, 50]) == [0, 1, 2]
  expect favorites_of(Friend { ..ann, played: [0], refused: [0] }, [90, 50, 50]) == [1, 2]
}

test "favorites only count for those who play, and streaks for those who don't" {
  night = Night {
    roles,
    friends: List.filled_by(5, id => Friend { ..ann, liked: [0], streak: 1 << id }),
  }

  places: List<Place> = [:plays(:red, 0), :sits_out, :plays(:red, 1), :plays(:blue, 0), :sits_out]
  expect count_favorites(night, List.filled(5, [50, 50, 50]), places) == 2
  expect add_benched_streaks(night, places) == 2 + 16
}

test "each rule outranks all of those after it" {
  best = Rank {
    excess: 0,
    is_rematch: false,
    minus_streaks: -9,
    minus_favorites: -9,
    repeats: 0,
    gap: 0,
  }

  expect Rank { ..best, is_rematch: true, minus_streaks: 0 } < Rank { ..best, excess: 1 }
  expect Rank { ..best, minus_streaks: 0, minus_favorites: 0 } < Rank { ..best, is_rematch: true }
  expect Rank { ..best, minus_favorites: 0, repeats: 56 } < Rank { ..best, minus_streaks: -8 }
  expect Rank { ..best, repeats: 56 } < Rank { ..best, minus_favorites: -8 }
  expect Rank { ..best, gap: 800 } < Rank { ..best, repeats: 1 }
  expect best < Rank { ..best, gap: 1 }
}
