// fair-sides TONIGHT SCORES [--season FILE]
//
// Splits tonight's friends into two evenly matched sides, and prints them beside the old draft's
// gap.
import cli
import glue
import io
import json
import scan
import system
import ./legacy { OldScript }
import ./night { Night }
import ./outcome { Outcome }
import ./parties
import ./report
import ./scores { Score, Sheet }
import ./season { Record, follows }
import ./tonight

// Splits friends into two evenly matched sides, with every role covered.
data Options {
  tonight: cli.File,  // a JSON file of the roles, the friends and their wishes
  scores: cli.File,   // a CSV file of past games, with the columns name, role and score
  season: cli.File?,  // a JSON file of past nights, for taking turns on the bench
}

Options is cli.Cli { tonight as "TONIGHT", scores as "SCORES" }

// The ways that a run can fail. Each one holds the message for the user.
type Failure = no_lineup(Text) | bad_input(Text) | broke(Text)

fn read_text(file: cli.File) -> Text {
  io.read_text(file.path()) catch e { fail Failure.bad_input("{e}") }
}

fn read_night(file: cli.File, has_season: Bool) -> Night {
  claim if succeeds {
    any io.read_text(path, _) returned source {
      path == file.path() and tonight.read(source, has_season) returns night and night == result
    }
  }

  source = read_text(file)
  tonight.read(source, has_season) catch e {
    fail Failure.bad_input(match e {
      json.Error(error) if error.offset is some(at) =>
        "{file}:{scan.position(source, at).line}: {error}"
      else => "{file}: {e}"
    })
  }
}

fn read_scores(file: cli.File) -> Sheet {
  source = read_text(file)
  scores.read(source) catch e { fail Failure.bad_input("{file}: {e}") }
}

fn read_season(file: cli.File, night: Night) -> List<Record> {
  source = read_text(file)
  season.read(source, night.friends) catch e {
    fail Failure.bad_input(match e {
      // An error's own text leaves out the name of an unknown field.
      json.Error(error) if error.offset is some(at) and not error.path.is_empty() =>
        "{file}:{scan.position(source, at).line}: {error.path}: {error.reason}"
      else => "{file}: {e}"
    })
  }
}

fn pick_sides(night: Night, past: [Score]) -> Outcome {
  // The old script rates and drafts for this same night, and the search gets its answers unchanged.
  claim if succeeds {
    result.night == night
      and (any OldScript.rate(asked, given) returned answer {
        asked == night and identical(given, past) and answer == :ok(result.ratings)
      })
      and (any OldScript.draft(asked, given) returned answer {
        asked == night and given == result.ratings and answer == :ok(result.old_places)
      })
      and (any outcome.decide(_, _, _) returned decided { decided == result })
  }

  claim if fails Failure.no_lineup(_) {
    any outcome.decide(asked, _, _) failed _ { asked == night }
  }

  ratings = legacy.ratings(night, past) catch e {
    fail Failure.broke(match e {
      glue.LibraryError(exception) => "the old script failed to rate: {exception}"
      else => "the old script gave no usable ratings"
    })
  }

  old_places = legacy.draft(night, ratings) catch e {
    fail Failure.broke(match e {
      glue.LibraryError(exception) => "the old script failed to draft: {exception}"
      else => "the old script gave no usable draft"
    })
  }

  outcome.decide(night, ratings, old_places) catch e { fail Failure.no_lineup("no lineup: {e}") }
}

fn warn_of_near_misses(night: Night, past: Sheet) {
  claim Log.line.calls.size == scores.uncounted(night, past).size

  for games in scores.uncounted(night, past) { Log.line("fair-sides: {games}") }
}

fn warn_of_large_parties(night: Night) {
  claim Log.line.calls.size == parties.too_large(night).size

  seats = system.unquoted_line(night.side_size().with_noun("seat", "seats"))
  for party in parties.too_large(night) {
    Log.line(
      "fair-sides: {party} sit out, because they asked to stay together and a side has only {seats}"
    )
  }
}

fn run(options: Options) {
  // It prints the report on the night in tonight's file, after any season, and nothing else.
  claim if succeeds {
    any read_night(file, _) returned night {
      file == options.tonight and any pick_sides(asked, _) returned picked {
        io.printed() == report.text(picked).bytes
          and if options.season is none {
            asked == night
          } else {
            any read_season(source, _) returned nights {
              source == options.season and follows(asked, night, nights)
            }
          }
      }
    }
  }

  // That night's near misses and large parties have had their warnings.
  claim if succeeds {
    any read_night(file, _) returned night {
      file == options.tonight
        and (any warn_of_large_parties(asked) returned _ { asked == night })
        and any read_scores(scores_file) returned sheet {
          scores_file == options.scores and any warn_of_near_misses(asked, given) returned _ {
            asked == night and identical(given, sheet)
          }
        }
    }
  }

  // There's only "no lineup" if the search said so of that night, and then no sides are printed.
  claim if fails Failure.no_lineup(_) {
    io.printed() == "".bytes and any read_night(file, _) returned night {
      file == options.tonight and any outcome.decide(asked, _, _) failed _ {
        if options.season is none {
          asked == night
        } else {
          any read_season(_, _) returned nights { follows(asked, night, nights) }
        }
      }
    }
  }

  night = read_night(options.tonight, has_season: options.season is not none)
  past = read_scores(options.scores)
  for name in scores.never_scored(night, past.rows) {
    Log.line("fair-sides: no past scores for {name}, so those ratings are a guess")
  }

  warn_of_near_misses(night, past)
  picked = match options.season {
    some(file) => pick_sides(season.apply(read_season(file, night), night), past.rows)
    none => pick_sides(night, past.rows)
  }

  sides = report.text(picked)
  warn_of_large_parties(night)  // They only sit out if there's a lineup.
  io.with_stdout(add => add(sides)) catch e { fail Failure.broke("the output is incomplete: {e}") }
}

// Prints the message on standard error, with any control characters escaped, and returns the code.
fn report_error(exit_code: u8, message: Str) -> u8 {
  io.report(exit_code, "fair-sides: {system.unquoted_line(message)}")
}

fn main() -> u8 {
  options = cli.read<Options>("fair-sides") catch e { return cli.report(e) }
  run(options) catch failure {
    return match failure {
      :no_lineup(message) => report_error(1, message)
      :bad_input(message) => report_error(2, message)
      :broke(message) => report_error(3, message)
    }
  }

  0
}
