// Turns a sample's measurement into the counts that would have come out right. The page offers
// these and the server checks them, so both use this file. The scaled count is seldom whole, and
// it's compared by multiplying out, so that nothing is lost to rounding.
import ./counts { Count, Direction, Program, Total }
import ./samples { Cm, Reading, Sample, Span }

pub type Tenths = Decimal(1)

// One direction of a sample, beside the count that it was knitted with.
pub data Scaling { knitted: Count, reading: Reading }

pub fn of(knitted: Program, sample: Sample, direction: Direction) -> Scaling {
  claim result.reading.tolerance == sample.tolerance
  claim (result.knitted, result.reading.measured, result.reading.intended) == match direction {
    :width => (knitted.stitches, sample.measured.width, sample.intended.width)
    :length => (knitted.rows, sample.measured.length, sample.intended.length)
  }

  Scaling { knitted: knitted.along(direction), reading: sample.along(direction) }
}

// The scaled count is `numerator / denominator`.
fn Scaling.numerator(self) -> Int { @knitted.total * @reading.intended.units }
fn Scaling.denominator(self) -> Int { @reading.measured.units }

// How far over the intended size `total` would knit, times the knitted count.
spec fn Scaling.overshoot(self, total: Int) -> Int {
  total * @reading.measured.units - @knitted.total * @reading.intended.units
}

// Returns the largest workable count that wouldn't come out too big.
pub fn Scaling.below(self) -> Total? {
  claim if result is some(found) { @knitted.pattern.fits(found) and @overshoot(found) <= 0 }
  claim every other: Int {
    if @knitted.pattern.fits(other) and @overshoot(other) <= 0 {
      result is some(found) and other <= found
    }
  }

  @knitted.pattern.fit_down(@numerator() / @denominator())
}

// Returns the smallest workable count that wouldn't come out too small.
pub fn Scaling.above(self) -> Total? {
  claim if result is some(found) { @knitted.pattern.fits(found) and @overshoot(found) >= 0 }
  claim every other: Int {
    if @knitted.pattern.fits(other) and @overshoot(other) >= 0 {
      result is some(found) and found <= other
    }
  }

  @knitted.pattern.fit_up(@numerator().ceil_div(@denominator()))
}

// The knitted count is a choice too, since a sample is often wrong in only one direction.
pub fn Scaling.offers(self, total: Int) -> Bool {
  claim if result { @knitted.pattern.fits(total) }

  total == @knitted.total or @below() == total or @above() == total
}

// Returns each count that's offered, smallest first.
pub fn Scaling.choices(self) -> List<Total> {
  claim every total in result { @offers(total) }
  claim every total: Total {
    if @offers(total) { result.has(total) }
  }

  claim every i in 1..result.size { result[i - 1] < result[i] }

  var totals = List<Total>()
  (below, above, knitted) = (@below(), @above(), @knitted.total)
  if below is some(total) and knitted < total { totals.push(knitted) }
  if below is some(total) { totals.push(total) }
  if above is some(total) and above != below { totals.push(total) }
  if not totals.has(knitted) { totals.push(knitted) }
  totals
}

// Keeps a count that's within tolerance, and otherwise returns the nearer choice. A tie goes to the
// larger, since a garment that's a little roomy can still be worn.
pub fn Scaling.suggested(self) -> Total {
  claim @offers(result)
  claim if @reading.is_within_tolerance() { result == @knitted.total }
  claim every other: Int {
    if @knitted.pattern.fits(other) and not @reading.is_within_tolerance() {
      @overshoot(result).abs() <= @overshoot(other).abs()
    }
  }

  // A sleeve that came out long is never made longer, or a short one shorter.
  claim if @reading.measured >= @reading.intended { result <= @knitted.total }
  claim if @reading.measured <= @reading.intended { result >= @knitted.total }

  if @reading.is_within_tolerance() { return @knitted.total }
  below = @below() else return @above() else @knitted.total
  above = @above() else return below
  if 2 * @numerator() < (below + above) * @denominator() { below } else { above }
}

// The scaled count to one decimal place, for showing.
pub fn Scaling.scaled(self) -> Tenths {
  claim is_rounded(
    result.units,
    10 * @knitted.total * @reading.intended.units,
    @reading.measured.units,
  )

  Tenths.units(rounded(10 * @numerator(), @denominator()))
}

// The size that `total` should come out at, if it's knitted as the sample was.
pub fn Scaling.expected(self, total: Total) -> Cm {
  claim is_rounded(result.units, total * @reading.measured.units, @knitted.total)

  // More stitches or rows never promise a smaller panel, or fewer a larger one.
  claim if total >= @knitted.total { result >= @reading.measured }
  claim if total <= @knitted.total { result <= @reading.measured }

  Cm.units(rounded(total * @reading.measured.units, @knitted.total))
}

// Whether `total` gets a tick, and not a cross. That goes by the size that's shown beside it.
pub fn Scaling.would_pass(self, total: Total) -> Bool {
  spec slack = @reading.tolerance.units
  spec knitted = @knitted.total
  claim result == ((@expected(total).units - @reading.intended.units).abs() <= slack)

  // Before rounding, a tick is never more than half a millimeter out, and a cross is always out.
  claim result == (-(2 * slack + 1) * knitted <= 2 * @overshoot(total) < (2 * slack + 1) * knitted)
  claim if total == knitted { result == @reading.is_within_tolerance() }

  @reading.accepts(@expected(total))
}

// A programmer is never steered to a cross when some workable count would get a tick.
pub proof fn suggests_a_tick(scaling: Scaling, other: Total) {
  claim if scaling.knitted.pattern.fits(other) and scaling.would_pass(other) {
    scaling.would_pass(scaling.suggested())
  }

  // Halves are rounded up, so only a tie at the very ends of the band could tick the smaller count
  // and cross the larger. The steps show that no sample gives that tie.
  (suggested, pattern) = (scaling.suggested(), scaling.knitted.pattern)
  if pattern.fits(other) and scaling.would_pass(other) and not scaling.would_pass(suggested) {
    (knitted, reading) = (scaling.knitted.total, scaling.reading)
    band = 2 * reading.tolerance.units + 1
    prove 2 * scaling.overshoot(suggested) == band * knitted
      and 2 * scaling.overshoot(other) == -band * knitted

    // The two are a repeat apart, so a repeat knits as long as the band is wide.
    other_repeats = (other - pattern.edge) / pattern.repeat
    knitted_repeats = (knitted - pattern.edge) / pattern.repeat
    prove other == other_repeats * pattern.repeat + pattern.edge
    prove knitted == knitted_repeats * pattern.repeat + pattern.edge
    prove pattern.fits(other + pattern.repeat)
    prove other + pattern.repeat == suggested

    // Twice the measured size would then be an odd number of millimeters.
    prove 2 * reading.measured.units * knitted
      == (2 * reading.intended.units - band + 2 * (knitted_repeats - other_repeats) * band)
        * knitted
  }
}

fn rounded(numerator: Int, denominator: Int) -> Int {
  (2 * numerator + denominator) / (2 * denominator)
}

// Whether no whole number is nearer to the fraction than `whole` is.
spec fn is_rounded(whole: Int, numerator: Int, denominator: Int) -> Bool {
  2 * (whole * denominator - numerator).abs() <= denominator
}

// What may be issued, in the brief's terms: the knitted count, or a workable one that has no other
// between it and the scaled count.
spec fn is_choice(total: Int, knitted: Count, measured: Span, intended: Span) -> Bool {
  (size, wanted) = (total * measured.units, knitted.total * intended.units)
  is_nearest = every other: Int {
    if knitted.pattern.fits(other) {
      not (size < other * measured.units <= wanted)
        and not (wanted <= other * measured.units < size)
    }
  }

  total == knitted.total or (knitted.pattern.fits(total) and is_nearest)
}

// Returns the program with these counts, or none if either isn't offered for this sample.
pub fn corrected(knitted: Program, sample: Sample, stitches: Total, rows: Total) -> Program? {
  // `State.rules` calls this too, so only these claims would notice a slip in it.
  claim (result is not none)
    == (is_choice(stitches, knitted.stitches, sample.measured.width, sample.intended.width)
      and is_choice(rows, knitted.rows, sample.measured.length, sample.intended.length))
  claim if result is some(program) {
    program.stitches.total == stitches
      and program.stitches.pattern == knitted.stitches.pattern
      and program.rows.total == rows
      and program.rows.pattern == knitted.rows.pattern
  }

  if not (of(knitted, sample, :width).offers(stitches)
      and of(knitted, sample, :length).offers(rows)) {
    return none
  }

  Program {
    stitches: Count { total: stitches, pattern: knitted.stitches.pattern },
    rows: Count { total: rows, pattern: knitted.rows.pattern },
  }
}

// Returns the width and length that `next` should come out at. A sample says nothing about another
// pattern, and one that's being knitted again is hoped to come out differently, so those give none.
pub fn forecast(knitted: Program, sample: Sample, next: Program) -> (Cm, Cm)? {
  claim (result is not none)
    == (next.stitches.pattern == knitted.stitches.pattern
      and next.rows.pattern == knitted.rows.pattern
      and (next.stitches.total, next.rows.total) != (knitted.stitches.total, knitted.rows.total))
  claim if result is some((width, length)) {
    is_rounded(
      width.units,
      next.stitches.total * sample.measured.width.units,
      knitted.stitches.total,
    )
      and is_rounded(
        length.units,
        next.rows.total * sample.measured.length.units,
        knitted.rows.total,
      )
  }

  has_same_pattern =
    next.stitches.pattern == knitted.stitches.pattern and next.rows.pattern == knitted.rows.pattern
  if next == knitted or not has_same_pattern { return none }
  (
    of(knitted, sample, :width).expected(next.stitches.total),
    of(knitted, sample, :length).expected(next.rows.total),
  )
}
