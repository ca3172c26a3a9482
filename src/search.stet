// Finds panels by the words that someone typed.
import text_search
import unicode
import ../share/invisible
import ../share/panel_details { Details }

// A word such as "m" or "xl" is part of most names. So one that's any panel's size has to match a
// whole word, and the rest may match part of one.
pub type Search { whole_words: List<Text>, parts: List<Text> }

// `words` are in lower case, and have no accents.
pub fn Search.new(words: [Text], panels: [Details]) -> Search {
  sizes = Set.of(panels.map(panel => Text(fold(panel.size).trim())))
  typed = words.map(word => visible(word))
  Search {
    whole_words: typed.filter(it => sizes.has(it)),
    parts: typed.filter(it => not sizes.has(it)),
  }
}

pub fn Search.matches(self, text: Str) -> Bool {
  folded = fold(text)
  @parts.all(part => folded.contains(part))
    and @whole_words.all(word => folded.words().list().any(other => other == word))
}

fn fold(text: Str) -> Text { text_search.fold(visible(text)) }

// Spacing of any kind tells one word from the next, so that becomes a plain space.
fn visible(text: Str) -> Text {
  unicode.split_where(text, c => c.is_space()).map(word => invisible.removed(word)).join(" ")
}
