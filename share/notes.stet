// What someone writes beside a version or a step of a request. It may be blank.
pub type Note = Text where it.char_count() <= 2_000, "Keep the note to 2,000 characters."
