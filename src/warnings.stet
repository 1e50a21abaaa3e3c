// All that we're warned of, and when. A warning goes to standard error, and changes neither the
// report nor the exit code.
import cli
import file_changes { Snapshot }
import system
import ./names { in_a_list, spelled_out }
import ./night { Night }
import ./outcome { Outcome }
import ./parties { Party }
import ./placeless
import ./scores { Sheet, Uncounted }
import ./season { Record }

pub type Warning =
  | never_scored(Text)
  | near_miss(Uncounted)
  | blank_rows(count: Size, first_line: Size)
  | new_season(cli.File)
  | redone(night: Text)
  | large_party(Party, side_size: Int)
  | placeless(List<Text>)
  | lowered(gap: Int)

Warning is Shown {
  fn text(self) -> LogLine {
    match self {
      :never_scored(name) => "no past scores for {name}, so those ratings are a guess"
      :near_miss(games) => {
        var words: LogLine = "the scores have the {games.column} {spelled_out(games.written)}, "
        words.add("first on line {games.line}, and those games aren't counted for ")
        for at, name in games.meant {
          if at > 0 { words.add(" or ") }
          words.add(spelled_out(name))
        }

        words
      }
      :blank_rows(count, first_line) => {
        "the scores have {counted(count, "row")} with a blank name or role, first on line {first_line}, and those games aren't counted for anyone"
      }
      :new_season(file) => "{file} wasn't there, so it's a new season"
      :redone(night) => "the night {night} was already saved, so it's redone and replaced"
      :large_party(party, side_size) => {
        "{party} sit out, because they asked to stay together and a side has only {counted(side_size, "seat")}"
      }
      :placeless(names) => {
        "{in_a_list(names)} can't play, because the refusals and requests to stay together leave them no place"
      }
      :lowered(gap) => "--close-enough is lowered to {gap}, which is the old draft's gap"
    }
  }
}

// A LogLine would put quotes around words such as "2 seats".
fn counted(count: Int, noun: Str) -> LogLine { system.unquoted_line(count.with_noun(noun)) }

pub fn give(warnings: [Warning]) {
  claim Log.line.calls.size == warnings.size

  for warning in warnings { Log.line("fair-sides: {warning}") }
}

// These come first, so they're given even if the run goes on to fail.
pub fn about_scores(night: Night, past: Sheet) -> List<Warning> {
  claim every games in scores.uncounted(night, past) { result.has(:near_miss(games)) }
  claim result.count(warning => warning is :near_miss(_)) == scores.uncounted(night, past).size

  var found = scores.never_scored(night, past.rows).map(name => Warning.never_scored(name))
  found += scores.uncounted(night, past).map(games => Warning.near_miss(games))
  blank = scores.blank_lines(past)
  if blank.first() is some(first_line) { found.push(:blank_rows(blank.size, first_line)) }
  found
}

// This comes once the season's file has been written, even if that may not last, since a redo would
// find the file there.
pub fn about_written_file(file: cli.File, before: Snapshot) -> List<Warning> {
  if before.bytes is none { [:new_season(file)] } else { [] }
}

// This only comes once the night is saved for good.
pub fn about_saved_night(name: Str, before: [Record]) -> List<Warning> {
  if before.last()?.night == name { [:redone(name)] } else { [] }
}

// These come last, and only if there's a lineup to print.
pub fn about_lineup(picked: Outcome) -> List<Warning> {
  spec ids = placeless.find(picked.night, picked.places)
  claim result.count(warning => warning is :large_party(_, _))
    == parties.too_large(picked.night).size
  claim every party in parties.too_large(picked.night) {
    any warning in result { warning is :large_party(named, _) and named == party }
  }

  claim result.count(warning => warning is :placeless(_)) == Int(not ids.is_empty())
  claim result.count(warning => warning is :lowered(_)) == Int(picked.lowered_to() is not none)

  night = picked.night
  var found = parties.too_large(night).map(party => Warning.large_party(party, night.side_size()))
  benched = placeless.find(night, picked.places).map(id => night.friends[id].name)
  if not benched.is_empty() { found.push(:placeless(benched)) }
  if picked.lowered_to() is some(gap) { found.push(:lowered(gap)) }
  found
}
