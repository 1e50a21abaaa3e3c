// The names of friends and roles, which have to match between the two files.
import unicode

// The scores' names are trimmed, so one with a space at either end would never match them.
pub type Name = Text
  where not it.is_empty() and it == trim(it), "can't be blank, or have a space at either end"

// Drops what the old script does. Python counts four ASCII separators as spaces, beside Unicode's.
pub fn trim(name: Str) -> Str {
  unicode.trim_where(name, c => c.is_space() or c is '\u{1c}'..='\u{1f}')
}
