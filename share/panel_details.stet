// What tells one panel from another. A form shows the message that follows each `where`.
import unicode
import ./spelling

// `panels.check_legible` asks more of a new one. This has to admit all that's already saved.
pub type Label = Text
  where not unicode.trim(it).is_empty() and it.char_count() <= 60, "Enter up to 60 characters."

pub type Yarn = Text where it.char_count() <= 120, "Keep this to 120 characters."

// This only chooses how a panel is drawn.
pub table Outline | label: Str {
  body            | "Body"
  sleeve          | "Sleeve"
  rectangle       | "Rectangle"
}

pub data Details { style: Label, name: Label, size: Label, yarn: Yarn, outline: Outline = :body }

pub fn Details.title(self) -> Text { "{@style} · {@name} · {@size}" }

// Two panels that have the same key would be mistaken for each other.
pub fn Details.name_key(self) -> (Text, Text, Text) {
  (spelling.key(@style), spelling.key(@name), spelling.key(@size))
}

pub fn Details.labels(self) -> (Text, Text, Text) { (@style, @name, @size) }

pub fn Details.is_size_of(self, other: Details) -> Bool {
  spelling.key(@style) == spelling.key(other.style)
    and spelling.key(@name) == spelling.key(other.name)
}

pub fn Details.has_yarn_of(self, other: Details) -> Bool {
  spelling.key(@yarn) == spelling.key(other.yarn)
}
