// Counts as a programmer typed them, which may not fit their pattern yet.
import ./counts { Count, Direction, Edge, Pattern, Program, Repeat, Total }

pub data TypedCount { total: Total, repeat: Repeat, edge: Edge }
pub data TypedProgram { stitches: TypedCount, rows: TypedCount }

pub fn of(program: Program) -> TypedProgram {
  TypedProgram { stitches: typed(program.stitches), rows: typed(program.rows) }
}

fn typed(count: Count) -> TypedCount {
  TypedCount { total: count.total, repeat: count.pattern.repeat, edge: count.pattern.edge }
}

fn TypedCount.pattern(self) -> Pattern { Pattern { repeat: @repeat, edge: @edge } }

// Returns none if the total doesn't fit.
pub fn TypedCount.count(self) -> Count? {
  if @pattern().fits(@total) { Count { total: @total, pattern: @pattern() } } else { none }
}

// Says what would fit instead.
pub fn TypedCount.misfit(self, direction: Direction) -> Text {
  nearest = [@pattern().fit_down(@total), @pattern().fit_up(@total)].filter_map(total => total)
  amount = @total.with_noun(direction.unit, direction.units)
  "The pattern doesn't fit {amount}. Try {nearest.map(total => total.with_commas()).join(" or ")}."
}
