// Reads and saves the season's file. A save only replaces the file that was read, so that two runs
// at once can't lose each other's nights.
import cli
import file_changes { Snapshot }
import io
import json
import ./failure { Failure }
import ./night { Night }
import ./season { Record }
import ./warnings

// The season's file as it was read, and the nights in it.
pub data Kept { snapshot: Snapshot, nights: List<Record> }

pub fn read(file: cli.File, night: Night, may_be_missing: Bool) -> Kept {
  claim if succeeds {
    (any file_changes.snapshot(path, _) returned seen {
      path == file.path() and seen == result.snapshot
    })
      and match result.snapshot.bytes {
        some(source) =>
          season.read(source, night.friends) returns nights and nights == result.nights
        none => may_be_missing and result.nights.is_empty()
      }
  }

  snapshot = file_changes.snapshot(file.path()) catch e {
    // A path that leads through a file is missing too, and nothing can be saved there.
    fail if may_be_missing and e.reason is :not_folder {
      unsaved(e)
    } else {
      Failure.bad_input("{e}")
    }
  }

  source = snapshot.bytes else {
    if not may_be_missing { fail Failure.bad_input("{io.error(file.path(), :missing)}") }
    return Kept { snapshot, nights: [] }
  }

  nights = season.read(source, night.friends) catch e {
    fail Failure.bad_input(match e {
      // An error's own text leaves out the name of an unknown field.
      json.Error(error) if error.offset is some(at) and not error.path.is_empty() => {
        line = 1 + source.first_items(at).count(byte => byte == '\n')
        "{file}:{line}: {error.path}: {error.reason}"
      }
      else => "{file}: {e}"
    })
  }

  Kept { snapshot, nights }
}

// `save` refuses the same names, but this lets a run do so before it searches.
pub fn check_name(file: cli.File, kept: Kept, name: Str) {
  season.check_name(kept.nights, name) catch e { fail refused(file, e) }
}

// Returns false, and saves nothing, if the file has changed since it was read.
pub fn save(file: cli.File, kept: Kept, record: Record) -> Bool {
  claim before Snapshot.replace_if_unchanged(snapshot, path, contents, _) {
    (snapshot == kept.snapshot or snapshot.bytes is some(held) and held == contents)
      and path == file.path()
      and season.with_night(kept.nights, record) returns nights
      and contents == season.text(nights).bytes
  }

  claim if succeeds and result { Snapshot.replace_if_unchanged returned _ }

  saved = season.with_night(kept.nights, record) catch e { fail refused(file, e) }
  text = season.text(saved)
  kept.snapshot.replace_if_unchanged(file.path(), text) catch e {
    if e.reason is :changed { return false }
    if e.reason is not :other { fail unsaved(e) }
    finish_saving(file, kept, text, e)
  }

  warnings.give(warnings.about_written_file(file, kept.snapshot))
  warnings.give(warnings.about_saved_night(record.night, kept.nights))
  true
}

// A failing disk can stop a save after the file has been replaced. Putting the old file back could
// lose a night that another run has just saved, so this saves the new one again, to make it last.
fn finish_saving(file: cli.File, kept: Kept, text: Str, error: io.Error) {
  now = file_changes.snapshot(file.path()) catch _ { fail unsaved(error) }
  if not (now.bytes is some(held) and held == text.bytes) { fail unsaved(error) }
  now.replace_if_unchanged(file.path(), text) catch e {
    warnings.give(warnings.about_written_file(file, kept.snapshot))
    fail Failure.broke("the night was written, but may not last, so please redo it: {e}")
  }
}

fn unsaved(error: io.Error) -> Failure { :broke("the night couldn't be saved: {error}") }

fn refused(file: cli.File, problem: season.Problem) -> Failure { :bad_input("{file}: {problem}") }
