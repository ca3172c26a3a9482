// The one rule for what counts as writing. Pasted text can bring characters that show as nothing.
import unicode

// U+FFFC stands in for a picture that was left behind, and U+2800 is a braille cell with no dots.
pub fn is_invisible(c: Char) -> Bool {
  c.is_space()
    or unicode.category(c) is :control | :format
    or unicode.is_default_ignorable(c)
    or c is '\u{fffc}' | '\u{2800}'
}

pub fn removed(text: Str) -> Text { unicode.split_where(text, c => is_invisible(c)).join("") }

// Use this in place of `Str.is_blank`, which only knows a few invisible characters.
pub fn is_blank(text: Str) -> Bool { removed(text).is_empty() }

// What follows a right-to-left override is drawn backwards, so “yc” would read as “cy”.
pub fn has_override(text: Str) -> Bool { text.contains("\u{202e}") }

// These say why a `field`, such as "size", can't be given this text. One that's optional may be
// blank.
pub fn refusal(field: Str, text: Str) -> Text? {
  if is_blank(text) { return "The {field} needs something that can be seen." }
  refusal_if_optional(field, text)
}

pub fn refusal_if_optional(field: Str, text: Str) -> Text? {
  if not has_override(text) { return none }
  "The {field} can't have a right-to-left override (U+202E)."
}
