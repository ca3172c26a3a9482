// How figures are put into words, so that every screen says them in the same way.
import ../../share/counts { Count, Direction, Program }

// Gives "212 rows".
pub fn amount(total: Int, direction: Direction) -> Text {
  total.with_noun(direction.unit, direction.units)
}

// Gives "16 repeats of 12 + 20 edge rows".
pub fn make_up(count: Count, direction: Direction) -> Text {
  repeats = "{count.repeats().with_noun("repeat", "repeats")} of {count.pattern.repeat}"
  if count.pattern.edge == 0 { return repeats }
  "{repeats} + {count.pattern.edge.with_noun("edge {direction.unit}", "edge {direction.units}")}"
}

// Gives "100 stitches × 212 rows".
pub fn totals(program: Program) -> Text {
  "{amount(program.stitches.total, :width)} × {amount(program.rows.total, :length)}"
}

// Gives "+8" or "−12".
pub fn signed(change: Int) -> Text {
  if change < 0 { "−{change.abs().with_commas()}" } else { "+{change.with_commas()}" }
}
