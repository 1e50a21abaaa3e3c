// Words the outcome for the friends to read.
import printf
import unicode
import ./balance
import ./lineup { Fault }
import ./night { Night, Side }
import ./outcome { Outcome }

pub fn text(outcome: Outcome) -> Text {
  sections = [
    side_section(outcome, :red),
    side_section(outcome, :blue),
    bench(outcome),
    gaps(outcome),
  ]
  sections.filter(section => not section.is_empty()).join("\n")
}

table title(side: Side) -> Str {
  :red  => "Red"
  :blue => "Blue"
}

fn side_section(outcome: Outcome, side: Side) -> Text {
  var rows = List<List<Text>>()
  for role_id, role in outcome.night.roles {
    for id, friend in outcome.night.friends {
      if outcome.places[id] == :plays(side, role_id) {
        rows.push(["  {role.name}", friend.name, "{outcome.ratings[id][role_id]}"])
      }
    }
  }

  strength = balance.strength(outcome.ratings, outcome.places, side)
  "{title(side)}, rated {strength}\n{unicode.format_table(rows, [:left, :left, :right])}"
}

fn bench(outcome: Outcome) -> Text {
  var names = ""
  for id, friend in outcome.night.friends {
    if outcome.places[id] == :sits_out { names.add(line("  {friend.name}")) }
  }

  if names.is_empty() { "" } else { "Sitting out\n{names}" }
}

fn gaps(outcome: Outcome) -> Text {
  var lines = line("Rating gap: {outcome.cost.gap}")
  remark = outcome.old_fault.map(fault => " (not legal: {describe(outcome.night, fault)})") else ""
  lines.add(line("Old draft's gap: {outcome.old_cost.gap}{remark}"))
  if outcome.night.friends.any(friend => friend.last_side is not none) {
    lines.add(line("Pairs of teammates repeated from last night: {outcome.cost.repeats}"))
  }

  lines
}

fn describe(night: Night, fault: Fault) -> Text {
  match fault {
    :wrong_size => "it loses count of the friends"
    :miscast(id) => "it gives {night.friends[id].name} a refused role"
    :wrong_cover(side, role) => "it doesn't cover {night.roles[role].name} for {side.name}"
    :parted(a, b) => "it parts {night.friends[a].name} and {night.friends[b].name}"
  }
}

// A name mustn't be able to start a line of its own, or send the terminal a command.
fn line(words: Str) -> Text { "{printf.replace_control_chars(words)}\n" }
