// When two texts are only different spellings of one name.
import unicode
import ./invisible

// Leaves out capitals, spacing and invisible characters. People's names are compared by this, and
// so are panels' styles, names, sizes and yarns.
pub fn key(text: Str) -> Text { unicode.name_key(invisible.removed(text)) }
