// What a checker measured, and what they were expecting.
import ./counts { Direction }

pub type Cm = Decimal(1)
pub type Span = Cm where 0.1 <= it <= 999.9, "Enter centimeters, from 0.1 to 999.9."
pub type Tolerance = Cm where 0 <= it <= 99.9, "Enter centimeters, from 0 to 99.9."

// A panel's versions are numbered from 1.
pub type VersionNumber = Int where 1 <= it <= 1_000_000, "Choose a version."

pub data Dimensions { width: Span, length: Span }

pub fn Dimensions.along(self, direction: Direction) -> Span {
  match direction {
    :width => @width
    :length => @length
  }
}

// `version` is the one that was knitted.
pub data Sample {
  version: VersionNumber,
  measured: Dimensions,
  intended: Dimensions,
  tolerance: Tolerance,
}

// A later sample for the same request, which is meant to be the same size as the first.
pub data Measurement { version: VersionNumber, measured: Dimensions }

pub fn Sample.followed_by(self, later: Measurement) -> Sample {
  Sample { ..self, version: later.version, measured: later.measured }
}

// A sample's figures in one direction.
pub data Reading { measured: Span, intended: Span, tolerance: Tolerance }

pub fn Sample.along(self, direction: Direction) -> Reading {
  Reading {
    measured: @measured.along(direction),
    intended: @intended.along(direction),
    tolerance: @tolerance,
  }
}

pub fn Sample.is_within_tolerance(self) -> Bool {
  // `State.rules` calls this too, so only this claim would notice a slip in it.
  claim result
    == ((@measured.width.units - @intended.width.units).abs() <= @tolerance.units
      and (@measured.length.units - @intended.length.units).abs() <= @tolerance.units)

  @along(:width).is_within_tolerance() and @along(:length).is_within_tolerance()
}

// This is positive if the sample is too big.
pub fn Reading.excess(self) -> Cm { @measured - @intended }

pub fn Reading.is_within_tolerance(self) -> Bool {
  claim result == ((@measured.units - @intended.units).abs() <= @tolerance.units)

  @accepts(@measured)
}

pub fn Reading.accepts(self, size: Cm) -> Bool {
  @intended - @tolerance <= size <= @intended + @tolerance
}

pub fn Reading.is_suspect(self) -> Bool { @is_far_from(@measured) }

// Tension seldom drifts by a quarter, so that's more likely a slip of the tape or the keyboard.
pub fn Reading.is_far_from(self, size: Cm) -> Bool { (size - @intended).abs() * 4 > @intended }

test "a size is suspect once it's more than a quarter out, either way" {
  sizes: [Span] = [29.9, 30.0, 50.0, 50.1]
  expect sizes.map(measured => Reading { measured, intended: 40.0, tolerance: 1.0 }.is_suspect())
    == [true, false, false, true]
}
