// Names as a reader sees them.
import calls
import unicode

// Two names are the same if they have the same key. That leaves out capitals, invisible characters,
// white space at the ends, and the amount and kind of it between words.
pub fn key(name: Str) -> Text {
  var shown = ""
  for c in name.chars {
    if is_gap(c) { shown.push(' ') } else if not is_invisible(c) { shown.push_char(c) }
  }

  unicode.name_key(unicode.words(shown).join(" "))
}

pub fn is_visible(name: Str) -> Bool { not key(name).is_empty() }

// The saved types can't ask this, since an earlier release saved names that would fail it. So pass
// the message that the type gives for an empty name, and don't check a name that isn't changing.
pub fn check_visible(name: Str, field: Str, message: Str) {
  if not is_visible(name) { fail calls.invalid(message, field: field) }
}

// Unicode calls the empty braille cell a symbol, but it's drawn as a space.
fn is_gap(c: Char) -> Bool { c.is_space() or c == '\u{2800}' }

// The range is the marks that stand in for annotations and objects, which browsers don't draw.
fn is_invisible(c: Char) -> Bool {
  unicode.is_default_ignorable(c) or unicode.category(c) is :control or c is '\u{fff9}'..='\u{fffc}'
}
