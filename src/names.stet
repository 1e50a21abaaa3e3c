// The names of friends, roles and nights, and which spellings of them are too alike to tell apart.
import printf
import unicode

// The scores' names are trimmed, so one with a space at either end would never match them.
pub type Name = Text
  where not is_blank(it) and it == trim(it), "can't be blank, or have a space at either end"

// A night's name, or a name in a wish, which is then looked up among tonight's friends or roles.
// Unlike a Name, it may have a space at either end.
pub type NonBlank = Text where not is_blank(it), "can't be blank"

pub fn is_blank(text: Str) -> Bool { text.chars.all(c => c.is_space() or is_invisible(c)) }

// Drops what the old script does. Python counts four ASCII separators as spaces, beside Unicode's.
pub fn trim(name: Str) -> Str {
  unicode.trim_where(name, c => c.is_space() or c is '\u{1c}'..='\u{1f}')
}

// Two different spellings are alike if they differ only in case, in how an accent was typed, in
// spaces at either end or in characters that can't be seen, or if the report could print them the
// same. This isn't transitive: "Ann\t" is alike both "Ann" and "Ann\u{fffd}", which is how it's
// printed, but those two aren't.
pub fn are_alike(a: Str, b: Str) -> Bool { Spelling(a).is_alike(Spelling(b)) }

// A spelling, the position where it's first written, and the known names that it's alike.
pub data NearMiss { written: Text, at: Size, meant: List<Text> }

spec fn NearMiss.is_in(self, written: [Text], known: [Text]) -> Bool {
  written.find(@written) == @at
    and not @meant.is_empty()
    and (every name in @meant { known.has(name) })
    and (every name in known { @meant.has(name) == are_alike(@written, name) })
}

// Lists each spelling in `written` that's alike a known name, once, in the order that they come.
pub fn near_misses(written: [Text], known: [Text]) -> List<NearMiss> {
  claim every miss in result { miss.is_in(written, known) }
  claim every i in 1..result.size { result[i - 1].at < result[i].at }
  claim every text in written {
    every name in known {
      if are_alike(text, name) {
        any miss in result { miss.written == text }
      }
    }
  }

  spellings = known.map(name => Spelling(name))
  var seen = Set<Text>(), misses = List<NearMiss>()
  for at, text in written {
    invariant every each: Text { seen.has(each) == written[..at].has(each) }
    invariant every miss in misses { miss.at < at and miss.is_in(written, known) }
    invariant every each in written[..at] {
      every name in known {
        if are_alike(each, name) {
          any miss in misses { miss.written == each }
        }
      }
    }

    if not seen.add(text) { continue }
    spelling = Spelling(text)
    meant = spellings.filter(other => spelling.is_alike(other)).map(other => other.text)
    prove every id, name in known {
      spellings[id] == Spelling(name) and spellings[id].text == name
    }

    prove every name in known { meant.has(name) == are_alike(text, name) }
    if not meant.is_empty() { misses.push(NearMiss { written: text, at, meant }) }
  }

  misses
}

// A name for a message about spelling. If a reader couldn't see how it was typed, that's added.
pub fn spelled_out(name: Str) -> LogLine {
  if name == as_seen(name) { return "{name}" }
  typed =
    name.chars.map(c => if c is ' '..='~' { "{c}" } else { "<U+{Int(c).hex(4).upper_ascii()}>" })
  "{name} (typed {typed.join("")})"
}

// Names for a message, as in "Ann", "Bo" and "Cy".
pub fn in_a_list(names: [Text]) -> LogLine {
  var words: LogLine = ""
  for at, name in names {
    if at > 0 {
      words.add(if at == names.size - 1 { " and " } else { ", " })
    }

    words.add("{name}")
  }

  words
}

// The forms in which a name is compared, which are too slow to work out again for each pair.
type Spelling { text: Text, key: Text, turkish_key: Text, on_a_side: Text, on_the_bench: Text }

fn Spelling.new(text: Str) -> Spelling {
  seen = as_seen(text)
  Spelling {
    text,
    key: unicode.name_key(seen),
    // In Turkish, I is the capital of ı, and İ is the capital of i.
    turkish_key: unicode.name_key(seen.replace("I", "ı").replace("İ", "i")),
    on_a_side: as_seen(unicode.format_table([[text]], [])),
    on_the_bench: as_seen(printf.replace_control_chars(text)),
  }
}

fn Spelling.is_alike(self, other: Spelling) -> Bool {
  @text != other.text
    and (@key == other.key
      or @turkish_key == other.turkish_key
      or other.is_printed_as(@on_a_side)
      or other.is_printed_as(@on_the_bench))
}

fn Spelling.is_printed_as(self, form: Str) -> Bool { form == @on_a_side or form == @on_the_bench }

// What a reader sees of a text. Dropping a mark can leave a space at one end, which goes too.
fn as_seen(text: Str) -> Text {
  var visible = ""
  for c in text.chars {
    if is_invisible(c) { continue }
    visible.push_char(if c.is_space() and unicode.char_width(c) == 1 { ' ' } else { c })
  }

  unicode.nfc(trim(visible))
}

fn is_invisible(c: Char) -> Bool {
  // The blank Braille pattern and two runs of format characters are in neither of Unicode's lists.
  c.is_unsafe_to_print()
    or unicode.is_default_ignorable(c)
    or c is '\u{2800}' | '\u{fff9}'..='\u{fffb}' | '\u{13430}'..='\u{1343f}'
}
