import ./counts { max_total, Pattern, Repeat, Edge }
import ./samples { Dimensions, Span }

fn knitted_at(total: Total, repeat: Repeat, edge: Edge, measured: Span, intended: Span) -> Scaling {
  Scaling {
    knitted: total,
    current: Count { total, pattern: Pattern { repeat, edge } },
    reading: Reading { measured, intended, tolerance: 0.5 },
  }
}

test "a long sleeve is offered the counts on either side of the scaled one" {
  sleeve = knitted_at(212, 12, 20, 53.0, 49.0)  // 212 × 49 ÷ 53 is 196.
  expect sleeve.scaled() == 196.0 and sleeve.choices() == [188, 200, 212]
  expect sleeve.expected(188) == 47.0 and sleeve.expected(200) == 50.0
  expect sleeve.suggested() == 200
}

test "a narrow panel's choices start with the count that was knitted" {
  front = knitted_at(100, 8, 4, 40.0, 45.0)
  expect front.scaled() == 112.5 and front.choices() == [100, 108, 116]
  expect front.suggested() == 116
}

test "a scaled count that fits the pattern is offered once" {
  expect knitted_at(212, 12, 20, 53.0, 50.0).choices() == [200, 212]
  expect knitted_at(212, 12, 20, 53.0, 53.0).choices() == [212]
}

test "a tie goes to the larger count" {
  expect knitted_at(212, 12, 20, 53.0, 48.5).suggested() == 200  // 194 is midway from 188.
}

test "a count is kept up to the very limit of the tolerance" {
  expect knitted_at(200, 1, 0, each(49.5, 50.5), 50.0).suggested() == 200
  expect knitted_at(200, 1, 0, 50.6, 50.0).suggested() == 198
  expect knitted_at(200, 1, 0, 49.4, 50.0).suggested() == 202
}

test "there's no choice under one repeat, or over the largest count" {
  expect knitted_at(44, 12, 20, 999.9, 0.1).choices() == [32, 44]
  expect knitted_at(44, 12, 20, 0.1, 999.9).choices() == [44, 9_992]
}

test "figures are rounded to the nearest tenth" {
  cuff = knitted_at(30, 1, 0, 7.0, 6.0)
  expect cuff.scaled() == 25.7 and cuff.expected(25) == 5.8 and cuff.expected(26) == 6.1
}

test "a count is ticked if the size that's shown beside it is within tolerance" {
  sleeve = knitted_at(200, 1, 0, 50.0, 40.2)  // Each row is 0.25 cm, and 39.7 to 40.7 would pass.
  expect [158, 159, 162, 163].map(total => (sleeve.expected(total), sleeve.would_pass(total)))
    == [(39.5, false), (39.8, true), (40.5, true), (40.8, false)]
  cuff = knitted_at(300, 1, 0, 10.0, 9.0)  // 286 rows are 9.53 cm, and 254 are 8.47.
  expect [253, 254, 286, 287].map(total => cuff.would_pass(total)) == [false, true, true, false]
}

test "the largest and smallest figures are scaled exactly" {
  expect knitted_at(9_999, 1, 0, 0.1, 999.9).scaled() == 99_980_001.0
  expect knitted_at(1, 1, 0, 999.9, 0.1).expected(9_999) == 9_998_000.1
  expect knitted_at(9_999, 1, 0, 0.1, 999.9).expected(1) == 0.0
}

// Any more might not fit in a count.
type FewRepeats = Int where 1 <= it <= 9

test "the choices are those that trying every number of repeats finds" (
  repeat: Repeat,
  edge: Edge,
  repeats: FewRepeats,
  measured: Span,
  intended: Span,
) {
  knitted = edge + repeats * repeat
  var too_small = List<Int>(), too_big = List<Int>(), total = edge + repeat
  while total <= max_total {
    if measured * total <= intended * knitted { too_small.push(total) }
    if measured * total >= intended * knitted { too_big.push(total) }
    total += repeat
  }

  expected = Set.of([too_small.last() else knitted, too_big.first() else knitted, knitted])
  found = knitted_at(knitted, repeat, edge, measured, intended).choices()
  expect found.map(it => Int(it)) == expected.keys().sorted()
}

const first_sleeve = Program {
  stitches: Count { total: 100, pattern: Pattern { repeat: 8, edge: 4 } },
  rows: Count { total: 212, pattern: Pattern { repeat: 12, edge: 20 } },
}

const narrow_and_long = Sample {
  version: 1,
  measured: Dimensions { width: 40.0, length: 53.0 },
  intended: Dimensions { width: 45.0, length: 49.0 },
  tolerance: 0.5,
}

test "a correction takes stitches from the width and rows from the length" {
  expect corrected(first_sleeve, narrow_and_long, 116, 188) is some(program)
    and program.stitches == Count { ..first_sleeve.stitches, total: 116 }
    and program.rows == Count { ..first_sleeve.rows, total: 188 }

  // 124 and 176 fit the pattern, but aren't the nearest. 112 and 196 don't fit it.
  expect corrected(first_sleeve, narrow_and_long, each(124, 112), 188) is none
  expect corrected(first_sleeve, narrow_and_long, 116, each(176, 196)) is none
}

test "a size is only forecast for new counts of the same pattern" {
  shorter = Program { ..first_sleeve, rows: Count { ..first_sleeve.rows, total: 200 } }
  expect forecast(first_sleeve, narrow_and_long, shorter) is some((width, length))
    and width == 40.0
    and length == 50.0
  plain = Program {
    ..first_sleeve,
    rows: Count { total: 200, pattern: Pattern { repeat: 1, edge: 20 } },
  }

  expect forecast(first_sleeve, narrow_and_long, each(first_sleeve, plain)) is none
}

// ## Grading

fn sleeve_of(stitches: Total, rows: Total, edge_rows: Edge = 20) -> Program {
  Program {
    stitches: Count { ..first_sleeve.stitches, total: stitches },
    rows: Count { total: rows, pattern: Pattern { repeat: 12, edge: edge_rows } },
  }
}

// The M sleeve passed with 100 stitches and 200 rows.
const passed = Sample {
  version: 2,
  measured: Dimensions { width: 40.0, length: 50.0 },
  intended: Dimensions { width: 40.0, length: 49.0 },
  tolerance: 1.0,
}

// Gives the scaled count, the choices and the suggestion, for stitches and then for rows.
fn offered(current: Program, width: Span, length: Span, sample: Sample = passed) -> List<Text> {
  Direction.all.map(direction => {
    size = for_size(sleeve_of(100, 200), sample, current, Dimensions { width, length }, direction)
    choices = size.choices().map(total => {
      "{total} ({size.expected(total)}, {if size.would_pass(total) { "tick" } else { "cross" }})"
    })

    "{size.scaled()} | {choices.join(", ")} | {size.suggested()}"
  })
}

test "another size is scaled from the passed sample, and keeps its own edges" {
  expect offered(sleeve_of(92, 200), 37.0, 46.5) == [
    "92.5 | 92 (36.8, tick), 100 (40.0, cross) | 92",
    "186.0 | 176 (44.0, cross), 188 (47.0, tick), 200 (50.0, cross) | 188",
  ]
  expect offered(sleeve_of(108, 228, edge_rows: 24), 46.0, 52.5) == [
    "115.0 | 108 (43.2, cross), 116 (46.4, tick) | 116",
    "210.0 | 204 (51.0, cross), 216 (54.0, cross), 228 (57.0, cross) | 216",
  ]
}

test "a size's current count is suggested if it has a tick, though another is nearer" {
  expect offered(sleeve_of(92, 200), 37.0, 48.0, sample: Sample { ..passed, tolerance: 2.0 })[1]
    == "192.0 | 188 (47.0, tick), 200 (50.0, tick) | 200"
}

test "a tiny size is offered one repeat, or its current count" {
  expect offered(sleeve_of(92, 200), 1.0, 1.0) == [
    "2.5 | 12 (4.8, cross), 92 (36.8, cross) | 12",
    "4.0 | 32 (8.0, cross), 200 (50.0, cross) | 32",
  ]
}

test "an intended size is suspect by the current count's rounded size, however large or small" {
  cases: [(Total, Span, Span, Bool)] = [
    (200, 50.0, 40.0, false),
    (200, 50.0, 39.9, true),
    (1_999, 500.0, 40.0, false),  // 50.025 cm is shown as 50.0.
    (1, 999.9, 999.9, true),      // No sample could measure this, or the next.
    (9_999, 0.1, 0.1, true),
  ]

  for (knitted, measured, intended, is_suspect) in cases {
    reading = Reading { measured, intended, tolerance: 99.9 }
    expect Scaling { knitted, reading, current: sleeve_of(92, 200).rows }.is_suspect() == is_suspect
  }
}

test "a tie goes to the larger count, even where rounding only ticks the smaller" {
  // Each row is 0.25 cm, so 195 and 197 are both 0.25 cm from 49.0.
  size = Scaling {
    knitted: 200,
    reading: Reading { measured: 50.0, intended: 49.0, tolerance: 0.2 },
    current: Count { total: 211, pattern: Pattern { repeat: 2, edge: 1 } },
  }

  expect size.choices().map(total => (total, size.would_pass(total)))
    == [(195, true), (197, false), (211, false)]
  expect size.suggested() == 197
}

test "a graded program has its own size's pattern, and counts that are offered for it" {
  (knitted, large) = (sleeve_of(100, 200), sleeve_of(108, 228, edge_rows: 24))
  intended = Dimensions { width: 46.0, length: 52.5 }
  for rows in [204, 216, 228] {
    expect graded(knitted, passed, large, intended, 116, rows)
      == sleeve_of(116, rows, edge_rows: 24)
  }

  // 212 and 200 only fit the M's edges, and 192 and 124 aren't the nearest.
  expect graded(knitted, passed, large, intended, 116, each(212, 200, 192)) is none
  expect graded(knitted, passed, large, intended, each(124, 100), 216) is none
}
