// How figures are put into words, so that every screen says them in the same way.
import ../../share/counts { Count, Direction, Program }
import ../../share/panel_details { Details }
import ../../share/samples { Cm, Dimensions, Sample }

// Gives "212 rows".
pub fn amount(total: Int, direction: Direction) -> Text {
  total.with_noun(direction.unit, direction.units)
}

// Gives "16 repeats of 12 + 20 edge rows".
pub fn make_up(count: Count, direction: Direction) -> Text {
  repeats = "{count.repeats().with_noun("repeat", "repeats")} of {count.pattern.repeat}"
  if count.pattern.edge == 0 { return repeats }
  "{repeats} + {count.pattern.edge.with_noun("edge {direction.unit}", "edge {direction.units}")}"
}

// Gives "100 stitches × 212 rows".
pub fn totals(program: Program) -> Text {
  "{amount(program.stitches.total, :width)} × {amount(program.rows.total, :length)}"
}

// Gives "+8" or "−12".
pub fn signed(change: Int) -> Text {
  if change < 0 { "−{change.abs().with_commas()}" } else { "+{change.with_commas()}" }
}

// Gives "40.0 × 49.0 cm".
pub fn size(dimensions: Dimensions) -> Text { "{dimensions.width} × {dimensions.length} cm" }

// Gives "4.0 cm too long", for a size that's over the intended one by `excess`.
pub fn miss(excess: Cm, direction: Direction) -> Text {
  if excess == 0 { return "Spot on" }
  "{excess.abs()} cm too {if excess > 0 { direction.too_much } else { direction.too_little }}"
}

// Gives "2.0 cm too narrow and 4.0 cm too long", leaving out a direction that's within tolerance.
pub fn faults(sample: Sample) -> Text {
  wrong = Direction.all.filter(direction => not sample.along(direction).is_within_tolerance())
  if wrong.is_empty() { return "Within tolerance" }
  wrong.map(direction => miss(sample.along(direction).excess(), direction)).join(" and ")
}

// Gives "the size from “M” to “XL”, and the yarn from none to “Merino”".
pub fn differences(was: Details, became: Details) -> Text {
  [
    difference("style", was.style, became.style),
    difference("name", was.name, became.name),
    difference("size", was.size, became.size),
    difference("yarn", was.yarn, became.yarn),
  ]
    .filter_map(it => it)
    .join(", and ")
}

fn difference(field: Str, was: Str, became: Str) -> Text? {
  if was == became { none } else { "the {field} from {quoted(was)} to {quoted(became)}" }
}

fn quoted(value: Str) -> Text {
  if value.is_empty() { "none" } else { "“{value}”" }
}
