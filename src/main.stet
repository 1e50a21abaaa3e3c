// fair-sides TONIGHT SCORES [--season FILE [--save NAME]] [--close-enough N]
//
// Splits tonight's friends into two evenly matched sides, and prints them beside the old draft's
// gap.
import cli
import glue
import io
import json
import scan
import system
import ./failure { Failure }
import ./legacy { OldScript }
import ./names { NonBlank }
import ./night { Leeway, Night }
import ./outcome { Outcome }
import ./report
import ./scores { Score, Sheet }
import ./season { Record, follows }
import ./season_file { Kept }
import ./tonight
import ./warnings

// Splits friends into two evenly matched sides, with every role covered.
data Options {
  tonight: cli.File,      // a JSON file of the roles, the friends and their wishes
  scores: cli.File,       // a CSV file of past games, with the columns name, role and score
  season: cli.File?,      // a JSON file of past nights, for taking turns on the bench
  save: NonBlank?,        // add tonight's lineup to the season, under this name
  close_enough: Leeway?,  // count every rating gap up to N as equally even
} where save is none or season is not none, "--save needs --season"

Options is cli.Cli {
  tonight as "TONIGHT",
  scores as "SCORES",
  save as "--save NAME",
  close_enough as "--close-enough N"
}

fn read_text(file: cli.File) -> Text {
  io.read_text(file.path()) catch e { fail Failure.bad_input("{e}") }
}

fn read_night(file: cli.File, has_season: Bool, close_enough: Leeway?) -> Night {
  claim if succeeds {
    any io.read_text(path, _) returned source {
      path == file.path()
        and tonight.read(source, has_season, close_enough) returns night
        and night == result
    }
  }

  source = read_text(file)
  tonight.read(source, has_season, close_enough) catch e {
    fail Failure.bad_input(match e {
      json.Error(error) if error.offset is some(at) =>
        "{file}:{scan.position(source, at).line}: {error}"
      else => "{file}: {e}"
    })
  }
}

fn read_scores(file: cli.File) -> Sheet {
  source = read_text(file)
  scores.read(source) catch e { fail Failure.bad_input("{file}: {e}") }
}

// Returns the night in tonight's file, with the roles that each friend has played, and the scores.
fn read_files(options: Options) -> (Night, Sheet) {
  claim if succeeds {
    any read_night(file, has_season, close_enough) returned night {
      file == options.tonight
        and has_season == (options.season is not none)
        and close_enough == options.close_enough
        and scores.is_scored(result.0, night, result.1.rows)
    }
  }

  claim if succeeds {
    any read_scores(file) returned sheet { file == options.scores and identical(sheet, result.1) }
  }

  night = read_night(
    options.tonight,
    has_season: options.season is not none,
    close_enough: options.close_enough,
  )
  past = read_scores(options.scores)
  (scores.apply(past.rows, night), past)
}

fn pick_sides(night: Night, past: [Score]) -> Outcome {
  // The old script rates and drafts for this same night, and the search gets its answers unchanged.
  claim if succeeds {
    result.night == night
      and (any OldScript.rate(asked, given) returned answer {
        asked == night and identical(given, past) and answer == :ok(result.ratings)
      })
      and (any OldScript.draft(asked, given) returned answer {
        asked == night and given == result.ratings and answer == :ok(result.old_places)
      })
      and (any outcome.decide(_, _, _) returned decided { decided == result })
  }

  claim if fails Failure.no_lineup(_) {
    any outcome.decide(asked, _, _) failed _ { asked == night }
  }

  ratings = legacy.ratings(night, past) catch e {
    fail Failure.broke(match e {
      glue.LibraryError(exception) => "the old script failed to rate: {exception}"
      else => "the old script gave no usable ratings"
    })
  }

  old_places = legacy.draft(night, ratings) catch e {
    fail Failure.broke(match e {
      glue.LibraryError(exception) => "the old script failed to draft: {exception}"
      else => "the old script gave no usable draft"
    })
  }

  outcome.decide(night, ratings, old_places) catch e { fail Failure.no_lineup("no lineup: {e}") }
}

// The night that's picked for is tonight's, after the season's nights, but for one that's redone.
spec fn is_after(asked: Night, night: Night, kept: Kept, save: NonBlank?) -> Bool {
  is_redone = save is not none and kept.nights.last()?.night == save
  follows(asked, night, kept.nights[..kept.nights.size - Int(is_redone)])
}

fn pick_in_season(file: cli.File, save: NonBlank?, night: Night, past: [Score]) -> Outcome {
  // Only a lineup that was just picked is saved, and only to the season that it was picked after.
  claim before season_file.save(saved_to, kept, record) {
    saved_to == file
      and (last season_file.read(_, _, _) returned latest and latest == kept)
      and (last pick_sides(_, _) returned picked
        and is_after(picked.night, night, kept, save)
        and save is some(name)
        and record == Record.of(name, picked.night, picked.places))
  }

  claim if succeeds and save is not none {
    last season_file.save(_, _, _) returned true
      and last pick_sides(_, _) returned picked
      and picked == result
  }

  claim if succeeds {
    any pick_sides(asked, _) returned picked {
      picked == result and any season_file.read(source, _, _) returned kept {
        source == file and is_after(asked, night, kept, save)
      }
    }
  }

  claim if fails Failure.no_lineup(_) {
    any outcome.decide(asked, _, _) failed _ {
      any season_file.read(_, _, _) returned kept { is_after(asked, night, kept, save) }
    }
  }

  claim io.printed() == "".bytes

  // If another run saves meanwhile, its night comes before this one, so this starts again.
  loop {
    kept = season_file.read(file, night, may_be_missing: save is not none)
    name = save else return pick_sides(season.apply(kept.nights, night), past)
    season_file.check_name(file, kept, name)
    picked = pick_sides(season.apply(season.before(kept.nights, name), night), past)
    if season_file.save(file, kept, Record.of(name, picked.night, picked.places)) { return picked }
  }
}

fn run(options: Options) {
  // It prints the report on the night in tonight's file, after any season, and nothing else.
  claim if succeeds and options.season is none {
    any read_files(_) returned (night, _) {
      any pick_sides(asked, _) returned picked {
        asked == night and io.printed() == report.text(picked).bytes
      }
    }
  }

  claim if succeeds and options.season is not none {
    any read_files(_) returned (night, _) {
      any pick_in_season(source, save, asked, _) returned picked {
        source == options.season
          and save == options.save
          and asked == night
          and io.printed() == report.text(picked).bytes
      }
    }
  }

  claim before read_files(given) { given == options }

  // That night's scores have had their warnings, and so has the lineup that's printed.
  claim if succeeds {
    any read_files(_) returned (night, sheet) {
      any warnings.about_scores(asked, past) returned found {
        asked == night and identical(past, sheet) and warnings.give(found) returned _
      }
    }
  }

  claim if succeeds {
    any report.text(shown) returned sides {
      io.printed() == sides.bytes and any warnings.about_lineup(told) returned found {
        told == shown and warnings.give(found) returned _
      }
    }
  }

  // There's only "no lineup" if the search said so of that night, and then no sides are printed.
  claim if fails Failure.no_lineup(_) {
    io.printed() == "".bytes and any read_files(_) returned (night, _) {
      any outcome.decide(asked, _, _) failed _ {
        if options.season is none {
          asked == night
        } else {
          any season_file.read(_, _, _) returned kept { is_after(asked, night, kept, options.save) }
        }
      }
    }
  }

  // With --save, no lineup is printed until it's saved.
  claim if options.save is not none and io.printed() != "".bytes { season_file.save returned true }

  // Without --save, no file is changed.
  claim if options.save is none { season_file.save never called }
  claim never uses files except [files.read, season_file.save]

  (night, past) = read_files(options)
  warnings.give(warnings.about_scores(night, past))
  picked = match options.season {
    some(file) => pick_in_season(file, options.save, night, past.rows)
    none => pick_sides(night, past.rows)
  }

  sides = report.text(picked)
  warnings.give(warnings.about_lineup(picked))
  io.with_stdout(add => add(sides)) catch e { fail Failure.broke("the output is incomplete: {e}") }
}

// Prints the message on standard error, with any control characters escaped, and returns the code.
fn report_error(exit_code: u8, message: Str) -> u8 {
  io.report(exit_code, "fair-sides: {system.unquoted_line(message)}")
}

fn main() -> u8 {
  options = cli.read<Options>("fair-sides") catch e { return cli.report(e) }
  run(options) catch failure {
    return match failure {
      :no_lineup(message) => report_error(1, message)
      :bad_input(message) => report_error(2, message)
      :broke(message) => report_error(3, message)
    }
  }

  0
}
