// Words the outcome for the friends to read.
import printf
import unicode
import ./balance { share, total }
import ./lineup { Fault }
import ./night { FriendId, Night, RoleId, Side }
import ./outcome { Outcome }

// Both sides and the bench are printed whole. Padding the sides' columns is only tested.
pub fn text(outcome: Outcome) -> Text {
  claim result
    == side_section(outcome, :red)
      + "\n"
      + side_section(outcome, :blue)
      + "\n"
      + (if bench(outcome).is_empty() { "" } else { bench(outcome) + "\n" })
      + summary(outcome)

  sections = [
    side_section(outcome, :red),
    side_section(outcome, :blue),
    bench(outcome),
    summary(outcome),
  ]
  sections.filter(section => not section.is_empty()).join("\n")
}

table title(side: Side) -> Str {
  :red  => "Red"
  :blue => "Blue"
}

data Player { id: FriendId, role: RoleId }

// Those who are listed under a side, role by role.
fn players(outcome: Outcome, side: Side) -> List<Player> {
  claim every player in result { outcome.places.get(player.id) == :plays(side, player.role) }
  claim every id, place in outcome.places {
    result.count(player => player.id == id) == Int(place.side() == side)
  }

  var listed = List<Player>()
  for role in 0..outcome.night.roles.size {
    for id, place in outcome.places {
      invariant every each, each_place in outcome.places {
        listed.count(player => player.id == each) == Int(
          each_place is :plays(own_side, own_role)
            and own_side == side
            and (own_role < role or own_role == role and each < id)
        )
      }

      if place == :plays(side, role) { listed.push(Player { id, role }) }
    }
  }

  listed
}

fn benched(outcome: Outcome) -> List<FriendId> {
  claim every id, place in outcome.places {
    result.count(each => each == id) == Int(place == :sits_out)
  }

  claim every id in result { id < outcome.places.size }

  var listed = List<FriendId>()
  for id, place in outcome.places {
    if place == :sits_out { listed.push(id) }
  }

  listed
}

// Everyone is listed exactly once: under red, under blue, or as sitting out.
pub proof fn everyone_is_listed_once(outcome: Outcome) {
  claim every id in 0..outcome.night.friends.size {
    players(outcome, :red).count(player => player.id == id)
        + players(outcome, :blue).count(player => player.id == id)
        + benched(outcome).count(each => each == id)
      == 1
  }
}

fn rows(outcome: Outcome, side: Side) -> List<List<Text>> {
  claim result.size == players(outcome, side).size
  claim every at, player in players(outcome, side) {
    result[at] is [role, name, rating]
      and role == "  {outcome.night.roles[player.role].name}"
      and name == outcome.night.friends[player.id].name
      and rating == "{share(outcome.ratings, outcome.places, player.id, side)}"
  }

  players(outcome, side).map(player => [
    "  {outcome.night.roles[player.role].name}",
    outcome.night.friends[player.id].name,
    "{outcome.ratings[player.id][player.role]}",
  ])
}

const alignments: [unicode.Align; 3] = [:left, :left, :right]

fn side_section(outcome: Outcome, side: Side) -> Text {
  claim result
    == "{title(side)}, rated {total(outcome.ratings, outcome.places, side)}\n"
      + unicode.format_table(rows(outcome, side), alignments)

  strength = balance.strength(outcome.ratings, outcome.places, side)
  "{title(side)}, rated {strength}\n{unicode.format_table(rows(outcome, side), alignments)}"
}

fn bench(outcome: Outcome) -> Text {
  claim result.is_empty() == benched(outcome).is_empty()
  claim result.is_empty()
    or result
      == "Sitting out\n" + benched(outcome).flat_map(id => line(bench_row(outcome.night, id)).bytes)

  var names = ""
  for id in benched(outcome) { names.add(line(bench_row(outcome.night, id))) }
  if names.is_empty() { "" } else { "Sitting out\n{names}" }
}

fn bench_row(night: Night, id: FriendId) -> Text {
  claim if not night.has_season { result == "  {night.friends[id].name}" }
  claim if night.has_season {
    result == "  {night.friends[id].name} (streak {night.friends[id].streak})"
  }

  friend = night.friends[id]
  if night.has_season { "  {friend.name} (streak {friend.streak})" } else { "  {friend.name}" }
}

// The last lines: both gaps, and the repeated pairs and favorite roles if those count tonight.
fn summary(outcome: Outcome) -> Text {
  var lines = line("Rating gap: {outcome.cost.gap}")
  remark = outcome.old_fault.map(fault => " (not legal: {describe(outcome.night, fault)})") else ""
  lines.add(line("Old draft's gap: {outcome.old_cost.gap}{remark}"))
  if outcome.night.friends.any(friend => friend.last_side is not none) {
    lines.add(line("Pairs of teammates repeated from last night: {outcome.cost.repeats}"))
  }

  if outcome.night.weighs_fairness() {
    lines.add(line("In a favorite role: {outcome.favorites} of {2 * outcome.night.side_size()}"))
  }

  lines
}

fn describe(night: Night, fault: Fault) -> Text {
  match fault {
    :wrong_size => "it loses count of the friends"
    :miscast(id) => "it gives {night.friends[id].name} a refused role"
    :wrong_cover(side, role) => "it doesn't cover {night.roles[role].name} for {side.name}"
    :parted(a, b) => "it parts {night.friends[a].name} and {night.friends[b].name}"
  }
}

// A name mustn't be able to start a line of its own, or send the terminal a command.
fn line(words: Str) -> Text {
  claim result.bytes.count(byte => byte == '\n') == 1 and result.ends_with("\n")
  claim result == "{words}\n" or words.chars.remaining().any(c => c.is_unsafe_to_print())

  "{printf.replace_control_chars(words)}\n"
}
