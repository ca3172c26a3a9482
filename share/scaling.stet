// Turns a sample's measurement into the counts that would have come out right. The page offers
// these and the server checks them, so both use this file. The scaled count is seldom whole, and
// it's compared by multiplying out, so that nothing is lost to rounding.
import ./counts { Count, Direction, Program, Total }
import ./samples { Cm, Dimensions, Reading, Sample, Span }

pub type Tenths = Decimal(1)

// One direction of a sample, the count that it was knitted with, and the count that's to be
// replaced. A correction replaces the knitted count itself, and a grading replaces another size's.
pub data Scaling { knitted: Total, reading: Reading, current: Count }

pub fn of(knitted: Program, sample: Sample, direction: Direction) -> Scaling {
  claim result.reading.tolerance == sample.tolerance
  claim result.knitted == result.current.total
  claim (result.current, result.reading.measured, result.reading.intended) == match direction {
    :width => (knitted.stitches, sample.measured.width, sample.intended.width)
    :length => (knitted.rows, sample.measured.length, sample.intended.length)
  }

  count = knitted.along(direction)
  Scaling { knitted: count.total, reading: sample.along(direction), current: count }
}

// Scales another size, whose counts are `current`, at the tension of a passed sample.
pub fn for_size(
  knitted: Program,
  sample: Sample,
  current: Program,
  intended: Dimensions,
  direction: Direction,
) -> Scaling {
  claim result.reading.tolerance == sample.tolerance
  claim (result.knitted, result.reading.measured, result.current, result.reading.intended)
    == match direction {
      :width => (knitted.stitches.total, sample.measured.width, current.stitches, intended.width)
      :length => (knitted.rows.total, sample.measured.length, current.rows, intended.length)
    }

  Scaling {
    ..of(knitted, Sample { ..sample, intended }, direction),
    current: current.along(direction),
  }
}

// The scaled count is `numerator / denominator`.
fn Scaling.numerator(self) -> Int { @knitted * @reading.intended.units }
fn Scaling.denominator(self) -> Int { @reading.measured.units }

// How far over the intended size `total` would knit, times the knitted count.
spec fn Scaling.overshoot(self, total: Int) -> Int {
  total * @reading.measured.units - @knitted * @reading.intended.units
}

// Returns the largest workable count that wouldn't come out too big.
pub fn Scaling.below(self) -> Total? {
  claim if result is some(found) { @current.pattern.fits(found) and @overshoot(found) <= 0 }
  claim every other: Int {
    if @current.pattern.fits(other) and @overshoot(other) <= 0 {
      result is some(found) and other <= found
    }
  }

  @current.pattern.fit_down(@numerator() / @denominator())
}

// Returns the smallest workable count that wouldn't come out too small.
pub fn Scaling.above(self) -> Total? {
  claim if result is some(found) { @current.pattern.fits(found) and @overshoot(found) >= 0 }
  claim every other: Int {
    if @current.pattern.fits(other) and @overshoot(other) >= 0 {
      result is some(found) and found <= other
    }
  }

  @current.pattern.fit_up(@numerator().ceil_div(@denominator()))
}

// The current count is a choice too, since a sample is often wrong in only one direction.
pub fn Scaling.offers(self, total: Int) -> Bool {
  claim if result { @current.pattern.fits(total) }

  total == @current.total or @below() == total or @above() == total
}

// Returns each count that's offered, smallest first.
pub fn Scaling.choices(self) -> List<Total> {
  claim every total in result { @offers(total) }
  claim every total: Total {
    if @offers(total) { result.has(total) }
  }

  claim every i in 1..result.size { result[i - 1] < result[i] }

  var totals = List<Total>()
  (below, above, current) = (@below(), @above(), @current.total)
  if below is some(total) and current < total { totals.push(current) }
  if below is some(total) { totals.push(total) }
  if above is some(total) and above != below { totals.push(total) }
  if not totals.has(current) { totals.push(current) }
  totals
}

// Keeps a count that has a tick, and otherwise returns the nearer choice. A tie goes to the
// larger, since a garment that's a little roomy can still be worn.
pub fn Scaling.suggested(self) -> Total {
  claim @offers(result)
  claim if @would_pass(@current.total) { result == @current.total }
  claim every other: Int {
    if @current.pattern.fits(other) and not @would_pass(@current.total) {
      @overshoot(result).abs() <= @overshoot(other).abs()
        and (@overshoot(result).abs() < @overshoot(other).abs() or result >= other)
    }
  }

  // A sleeve that came out long is never made longer, or a short one shorter.
  claim if @overshoot(@current.total) >= 0 { result <= @current.total }
  claim if @overshoot(@current.total) <= 0 { result >= @current.total }

  if @would_pass(@current.total) { return @current.total }
  below = @below() else return @above() else @current.total
  above = @above() else return below
  if 2 * @numerator() < (below + above) * @denominator() { below } else { above }
}

// The scaled count to one decimal place, for showing.
pub fn Scaling.scaled(self) -> Tenths {
  claim is_rounded(result.units, 10 * @knitted * @reading.intended.units, @reading.measured.units)

  Tenths.units(rounded(10 * @numerator(), @denominator()))
}

// The size that `total` should come out at, if it's knitted as the sample was.
pub fn Scaling.expected(self, total: Total) -> Cm {
  claim is_rounded(result.units, total * @reading.measured.units, @knitted)

  // More stitches or rows never promise a smaller panel, or fewer a larger one.
  claim if total >= @knitted { result >= @reading.measured }
  claim if total <= @knitted { result <= @reading.measured }

  Cm.units(rounded(total * @reading.measured.units, @knitted))
}

// Whether `total` gets a tick, and not a cross. That goes by the size that's shown beside it.
pub fn Scaling.would_pass(self, total: Total) -> Bool {
  spec slack = @reading.tolerance.units
  spec knitted = @knitted
  claim result == ((@expected(total).units - @reading.intended.units).abs() <= slack)

  // Before rounding, a tick is never more than half a millimeter out, and a cross is always out.
  claim result == (-(2 * slack + 1) * knitted <= 2 * @overshoot(total) < (2 * slack + 1) * knitted)
  claim if total == knitted { result == @reading.is_within_tolerance() }

  @reading.accepts(@expected(total))
}

// Whether the intended size is so far from what the current count makes that it may be mistyped.
pub fn Scaling.is_suspect(self) -> Bool {
  spec intended = @reading.intended.units
  claim result == not (3 * intended <= 4 * @expected(@current.total).units <= 5 * intended)

  @reading.is_far_from(@expected(@current.total))
}

// Nothing is shortened twice. Once a suggestion has been issued, that sample suggests keeping it.
pub proof fn suggestion_is_kept(scaling: Scaling) {
  claim Scaling {
    ..scaling,
    current: Count { ..scaling.current, total: scaling.suggested() },
  }.suggested() == scaling.suggested()
}

// A programmer is never steered to a cross when some workable count would get a tick, so long as
// the knitted count is workable too. In a correction it always is, but another size's edges may
// differ.
pub proof fn suggests_a_tick(scaling: Scaling, other: Total) {
  claim if scaling.current.pattern.fits(other) and scaling.would_pass(other) {
    scaling.would_pass(scaling.suggested())
      or (not scaling.current.pattern.fits(scaling.knitted)
        and scaling.overshoot(scaling.suggested()) == -scaling.overshoot(other))
  }

  // Halves are rounded up, so only a tie at the very ends of the band could tick the smaller count
  // and cross the larger. The steps show that no sample gives that tie.
  (suggested, pattern) = (scaling.suggested(), scaling.current.pattern)
  if pattern.fits(scaling.knitted)
      and pattern.fits(other)
      and scaling.would_pass(other)
      and not scaling.would_pass(suggested) {
    (knitted, reading) = (scaling.knitted, scaling.reading)
    band = 2 * reading.tolerance.units + 1
    prove 2 * scaling.overshoot(suggested) == band * knitted
      and 2 * scaling.overshoot(other) == -band * knitted

    // The two are a repeat apart, so a repeat knits as long as the band is wide.
    other_repeats = (other - pattern.edge) / pattern.repeat
    knitted_repeats = (knitted - pattern.edge) / pattern.repeat
    prove other == other_repeats * pattern.repeat + pattern.edge
    prove knitted == knitted_repeats * pattern.repeat + pattern.edge
    prove pattern.fits(other + pattern.repeat)
    prove other + pattern.repeat == suggested

    // Twice the measured size would then be an odd number of millimeters.
    prove 2 * reading.measured.units * knitted
      == (2 * reading.intended.units - band + 2 * (knitted_repeats - other_repeats) * band)
        * knitted
  }
}

fn rounded(numerator: Int, denominator: Int) -> Int {
  (2 * numerator + denominator) / (2 * denominator)
}

// Whether no whole number is nearer to the fraction than `whole` is.
spec fn is_rounded(whole: Int, numerator: Int, denominator: Int) -> Bool {
  2 * (whole * denominator - numerator).abs() <= denominator
}

// What may be issued, in the brief's terms: the current count, or a workable one that has no other
// between it and the scaled count.
spec fn is_choice(
  total: Int,
  current: Count,
  knitted: Count,
  measured: Span,
  intended: Span,
) -> Bool {
  (size, wanted) = (total * measured.units, knitted.total * intended.units)
  is_nearest = every other: Int {
    if current.pattern.fits(other) {
      not (size < other * measured.units <= wanted)
        and not (wanted <= other * measured.units < size)
    }
  }

  total == current.total or (current.pattern.fits(total) and is_nearest)
}

// Returns the program with these counts, or none if either isn't offered for this sample.
pub fn corrected(knitted: Program, sample: Sample, stitches: Total, rows: Total) -> Program? {
  // `State.rules` calls this too, so only these claims would notice a slip in it.
  claim (result is not none)
    == (is_choice(
      stitches, knitted.stitches, knitted.stitches, sample.measured.width, sample.intended.width,
    )
      and is_choice(
        rows, knitted.rows, knitted.rows, sample.measured.length, sample.intended.length,
      ))
  claim if result is some(program) {
    program.stitches.total == stitches
      and program.stitches.pattern == knitted.stitches.pattern
      and program.rows.total == rows
      and program.rows.pattern == knitted.rows.pattern
  }

  graded(knitted, sample, knitted, sample.intended, stitches, rows)
}

// Returns another size's program with these counts, or none if either isn't offered for it.
pub fn graded(
  knitted: Program,
  sample: Sample,
  current: Program,
  intended: Dimensions,
  stitches: Total,
  rows: Total,
) -> Program? {
  // `State.rules` calls this too, so only these claims would notice a slip in it.
  claim (result is not none)
    == (is_choice(
      stitches, current.stitches, knitted.stitches, sample.measured.width, intended.width,
    ) and is_choice(rows, current.rows, knitted.rows, sample.measured.length, intended.length))
  claim if result is some(program) {
    program.stitches.total == stitches
      and program.stitches.pattern == current.stitches.pattern
      and program.rows.total == rows
      and program.rows.pattern == current.rows.pattern
  }

  if not (for_size(knitted, sample, current, intended, :width).offers(stitches)
      and for_size(knitted, sample, current, intended, :length).offers(rows)) {
    return none
  }

  Program {
    stitches: Count { total: stitches, pattern: current.stitches.pattern },
    rows: Count { total: rows, pattern: current.rows.pattern },
  }
}

// Returns the width and length that `next` should come out at. A sample says nothing about another
// pattern, and one that's being knitted again is hoped to come out differently, so those give none.
pub fn forecast(knitted: Program, sample: Sample, next: Program) -> (Cm, Cm)? {
  claim (result is not none)
    == (next.stitches.pattern == knitted.stitches.pattern
      and next.rows.pattern == knitted.rows.pattern
      and (next.stitches.total, next.rows.total) != (knitted.stitches.total, knitted.rows.total))
  claim if result is some((width, length)) {
    is_rounded(
      width.units,
      next.stitches.total * sample.measured.width.units,
      knitted.stitches.total,
    )
      and is_rounded(
        length.units,
        next.rows.total * sample.measured.length.units,
        knitted.rows.total,
      )
  }

  has_same_pattern =
    next.stitches.pattern == knitted.stitches.pattern and next.rows.pattern == knitted.rows.pattern
  if next == knitted or not has_same_pattern { return none }
  expected_size(knitted, sample, next)
}

// Returns the width and length of `next` at the sample's tension.
pub fn expected_size(knitted: Program, sample: Sample, next: Program) -> (Cm, Cm) {
  claim is_rounded(
    result.0.units,
    next.stitches.total * sample.measured.width.units,
    knitted.stitches.total,
  )
  claim is_rounded(
    result.1.units,
    next.rows.total * sample.measured.length.units,
    knitted.rows.total,
  )

  (
    of(knitted, sample, :width).expected(next.stitches.total),
    of(knitted, sample, :length).expected(next.rows.total),
  )
}
