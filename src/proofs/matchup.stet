// Why the best matchup makes a legal lineup, which is at least as fair as every other.
part of matchup

spec fn side_at(places: [Place], id: Int) -> Side? { places.get(id)?.side() }

// The first team has this color in the lineup, and the second has the other.
spec fn has_teams(places: [Place], first: Team, second: Team, color: Side) -> Bool {
  every id in 0..max_friends {
    first.has(id) == (side_at(places, id) == color)
      and second.has(id) == (side_at(places, id) == opposite(color))
  }
}

spec fn may_meet(night: Night, red: Team, blue: Team) -> Bool {
  is_whole(night, red)
    and is_whole(night, blue)
    and red.is_apart_from(blue)
    and red.comes_before(blue)
}

// Its goals are listed, its teams may meet, and its rank is theirs.
spec fn Matchup.is_from(self, night: Night, leeway: Int, teams: Teams) -> Bool {
  @red.is_in(teams)
    and @blue.is_in(teams)
    and @red.favorites >= 0
    and @blue.favorites >= 0
    and may_meet(night, @red.team, @blue.team)
    and @rank.gap == (@red.total - @blue.total).abs()
    and @rank.excess == max(@rank.gap - leeway, 0)
    and @rank.minus_favorites == -(@red.favorites + @blue.favorites)
    and @rank.is_rematch == is_rematch(night, sides_of(night, @red.team, @blue.team))
    and @rank.minus_streaks == -benched_streaks(night, sides_of(night, @red.team, @blue.team))
    and @rank.repeats == repeats(night, sides_of(night, @red.team, @blue.team))
}

// The matchup ranks no worse than a lineup with these sides, this gap and this many favorites.
spec fn beats(
  matchup: Matchup?,
  night: Night,
  leeway: Int,
  sides: [Place],
  gap: Int,
  favorites: Int,
) -> Bool {
  best = matchup else return false
  rank = best.rank
  if rank.excess != max(gap - leeway, 0) {
    rank.excess < max(gap - leeway, 0)
  } else if rank.is_rematch != is_rematch(night, sides) {
    not rank.is_rematch
  } else if -rank.minus_streaks != benched_streaks(night, sides) {
    -rank.minus_streaks > benched_streaks(night, sides)
  } else if -rank.minus_favorites != favorites {
    -rank.minus_favorites > favorites
  } else if rank.repeats != repeats(night, sides) {
    rank.repeats < repeats(night, sides)
  } else {
    rank.gap <= gap
  }
}

// The matchup is at least as good as any that these two teams can make.
spec fn beats_teams(
  matchup: Matchup?,
  night: Night,
  leeway: Int,
  teams: Teams,
  red: Team,
  blue: Team,
) -> Bool {
  (some(reds), some(blues)) = (teams.get(red), teams.get(blue)) else return true
  every a: Total, b: Total {
    if reds.favorites_at(a) is some(x) and blues.favorites_at(b) is some(y) {
      beats(matchup, night, leeway, sides_of(night, red, blue), (a - b).abs(), x + y)
    }
  }
}

spec fn beats_all(matchup: Matchup?, night: Night, leeway: Int, teams: Teams) -> Bool {
  every red, _ in teams {
    every blue, _ in teams {
      if may_meet(night, red, blue) { beats_teams(matchup, night, leeway, teams, red, blue) }
    }
  }
}

// Three of the rules only look at the two teams, and not at their roles or their colors.
proof fn teams_settle(night: Night, places: [Place], first: Team, second: Team, color: Side) {
  require places.size == night.friends.size, has_teams(places, first, second, color)
  claim is_rematch(night, places) == is_rematch(night, sides_of(night, first, second))
  claim benched_streaks(night, places) == benched_streaks(night, sides_of(night, first, second))
  claim repeats(night, places) == repeats(night, sides_of(night, first, second))

  sides = sides_of(night, first, second)
  prove every id in 0..places.size {
    places[id].side() == if color == :red { sides[id].side() } else { opposite(sides[id].side()) }
  }

  prove every id in 0..places.size {
    old_teammates(night, places, id) == old_teammates(night, sides, id)
  }
}

proof fn casts_add_up(
  night: Night,
  ratings: Ratings,
  places: [Place],
  red: [RoleId?],
  blue: [RoleId?],
) {
  require is_cast_of(red, places, :red), is_cast_of(blue, places, :blue)
  claim gap(ratings, places) == (total_of(ratings, red) - total_of(ratings, blue)).abs()
  claim favorites(night, ratings, places)
    == favorites_of(night, ratings, red) + favorites_of(night, ratings, blue)

  prove total(ratings, places, :red) == total_of(ratings, red)
  prove total(ratings, places, :blue) == total_of(ratings, blue)
}

// The lineup that's made from a matchup keeps every rule, and is as good as the matchup's rank
// says.
proof fn matchup_makes_lineup(
  best: Matchup,
  teams: Teams,
  night: Night,
  leeway: Int,
  ratings: Ratings,
  places: [Place],
  red: [RoleId?],
  blue: [RoleId?],
) {
  require best.is_from(night, leeway, teams)
  require best.red.is_met_by(night, ratings, red), best.blue.is_met_by(night, ratings, blue)
  require is_cast_of(red, places, :red), is_cast_of(blue, places, :blue)
  claim is_legal(night, places) and starts_with_red(places)
  claim gap(ratings, places) == best.rank.gap
  claim is_rematch(night, places) == best.rank.is_rematch
  claim benched_streaks(night, places) == -best.rank.minus_streaks
  claim favorites(night, ratings, places) >= -best.rank.minus_favorites
  claim repeats(night, places) == best.rank.repeats

  teams_settle(night, places, best.red.team, best.blue.team, :red)
  casts_add_up(night, ratings, places, red, blue)
  casts_cover_roles(night, places, red, blue)
  prove parties_stay_together(night, places)
}

// A legal lineup's two teams were tried, one way round or the other.
proof fn matchup_beats_lineup(
  best: Matchup?,
  teams: Teams,
  night: Night,
  leeway: Int,
  ratings: Ratings,
  places: [Place],
) {
  require is_legal(night, places), beats_all(best, night, leeway, teams)
  require every cast: List<RoleId?> {
    if is_side(night, cast) { lists_cast(teams, night, ratings, cast) }
  }

  claim beats(best, night, leeway, places, gap(ratings, places), favorites(night, ratings, places))

  red = places.map(place => role_on(place, :red))
  blue = places.map(place => role_on(place, :blue))
  casts_cover_roles(night, places, red, blue)
  casts_add_up(night, ratings, places, red, blue)
  prove lists_cast(teams, night, ratings, red) and lists_cast(teams, night, ratings, blue)
  prove every first, first_totals in teams {
    every second, second_totals in teams {
      if is_team_of(first, red)
          and is_team_of(second, blue)
          and first_totals.reaches(total_of(ratings, red), favorites_of(night, ratings, red))
          and second_totals.reaches(total_of(ratings, blue), favorites_of(night, ratings, blue)) {
        beats(best, night, leeway, places, gap(ratings, places), favorites(night, ratings, places))
      }
    }
  } by {
    teams_settle(night, places, first, second, :red)
    teams_settle(night, places, second, first, :blue)
    prove may_meet(night, first, second) or may_meet(night, second, first)
  }
}
