// Stitch and row counts, and the patterns that they have to fit.

pub const max_total = 9_999

pub type Total = Int where 1 <= it <= max_total, "Enter a whole number from 1 to 9,999."
pub type Repeat = Int where 1 <= it <= 999, "Enter a whole number from 1 to 999."
pub type Edge = Int where 0 <= it <= 999, "Enter a whole number from 0 to 999."

// Stitches make a panel's width, and rows its length.
pub table Direction | label: Str | unit: Str | units: Str | too_much: Str | too_little: Str {
  width             | "Width"    | "stitch"  | "stitches" | "wide"        | "narrow"
  length            | "Length"   | "row"     | "rows"     | "long"        | "short"
}

// `edge` is all the stitches or rows that are outside the repeats, at both ends together.
pub data Pattern { repeat: Repeat, edge: Edge }

pub fn Pattern.fits(self, total: Int) -> Bool {
  claim if result {
    total <= 9_999 and any repeats: Int { repeats >= 1 and total == repeats * @repeat + @edge }
  }

  claim every repeats: Int {
    if repeats >= 1 and total == repeats * @repeat + @edge and total <= 9_999 { result }
  }

  @edge + @repeat <= total <= max_total and (total - @edge) % @repeat == 0
}

// Returns the largest workable count that's no more than `most`.
pub fn Pattern.fit_down(self, most: Int) -> Total? {
  claim if result is some(found) { @fits(found) and found <= most }
  claim every other: Int {
    if @fits(other) and other <= most { result is some(found) and other <= found }
  }

  if most < @edge + @repeat { return none }
  repeats = (min(most, max_total) - @edge) / @repeat
  @edge + repeats * @repeat
}

// Returns the smallest workable count that's no less than `least`.
pub fn Pattern.fit_up(self, least: Int) -> Total? {
  claim if result is some(found) { @fits(found) and found >= least }
  claim every other: Int {
    if @fits(other) and other >= least { result is some(found) and found <= other }
  }

  if least > max_total { return none }
  repeats = (max(least, @edge + @repeat) - @edge).ceil_div(@repeat)
  Total.of(@edge + repeats * @repeat)
}

// No Count can be made, sent or saved unless it fits its pattern.
pub data Count { total: Total, pattern: Pattern } where pattern.fits(total)

pub fn Count.repeats(self) -> Int {
  claim result >= 1 and @total == result * @pattern.repeat + @pattern.edge

  (@total - @pattern.edge) / @pattern.repeat
}

// What a machine needs to knit one version of a panel.
pub data Program { stitches: Count, rows: Count }

pub fn Program.along(self, direction: Direction) -> Count {
  match direction {
    :width => @stitches
    :length => @rows
  }
}

// Their edges may differ.
pub fn Program.has_repeats_of(self, other: Program) -> Bool {
  @stitches.pattern.repeat == other.stitches.pattern.repeat
    and @rows.pattern.repeat == other.rows.pattern.repeat
}
