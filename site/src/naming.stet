// How a pie's name is written down, and when two names are the same.
import unicode

// Braille's blank is a space to the eye, though Unicode calls it a symbol.
fn is_space(c: Char) -> Bool { c.is_space() or c == '\u{2800}' }

// Unicode's own list leaves out control characters, and the marks for annotations and objects.
fn is_invisible(c: Char) -> Bool {
  unicode.is_default_ignorable(c)
    or (unicode.category(c) == :control and not is_space(c))
    or c is '\u{fff9}'..='\u{fffc}'
}

// The name as it's counted and saved: trimmed, and with one ordinary space for each run of spaces.
// Its invisible characters stay, since some hold an emoji together.
pub fn tidied(typed: Str) -> Text {
  // `unicode.words` would also part a word at U+FEFF, which is invisible and isn't a space.
  unicode.split_where(unicode.trim(typed), is_space).filter(word => not word.is_empty()).join(" ")
}

// Names that differ only in case, spacing or invisible characters have the same key.
pub fn key(name: Str) -> Text {
  unicode.name_key(tidied(unicode.split_where(name, is_invisible).join("")))
}

pub fn is_blank(name: Str) -> Bool { key(name).is_empty() }
