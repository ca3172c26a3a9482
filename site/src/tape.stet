// A tape measure that shows where each choice would end, beside the sizes that are acceptable.
import ../../share/counts { Total }
import ../../share/scaling { Scaling }

// The part of the tape that's drawn, in millimeters. `step` is the distance between its numbers.
data Stretch { from: Int, to: Int, step: Int }

const steps = [10, 20, 50, 100, 200, 500, 1_000, 2_000]

fn stretch_around(sizes: [Int]) -> Stretch {
  (least, most) = (sizes.min() else 0, sizes.max() else 0)
  step = steps.first_where(size => size * 8 >= most - least) else 5_000
  margin = step / 2
  Stretch {
    from: (least - margin).floor_div(step) * step,
    to: (most + margin).ceil_div(step) * step,
    step,
  }
}

expect stretch_around([470, 530]) == Stretch { from: 460, to: 540, step: 10 }
expect stretch_around([100, 400]) == Stretch { from: 50, to: 450, step: 50 }

fn Stretch.percent(self, millimeters: Int) -> Text {
  "{(100.0 * F64(millimeters - @from) / F64(@to - @from)).to_fixed(1)}%"
}

pub view Tape(scaling: Scaling, chosen: Total?) {
  live intended = scaling.reading.intended.units
  live slack = scaling.reading.tolerance.units
  live stretch = stretch_around(
    scaling.choices().map(total => scaling.expected(total).units)
      + [@intended - @slack, @intended + @slack]
  )

  <svg class="tape" aria-hidden="true">
    <rect class="cloth" y="20" width="100%" height="28" rx="3"/>
    <rect
      class="acceptable"
      x={@stretch.percent(@intended - @slack)}
      y="20"
      width={@stretch.percent(@stretch.from + 2 * @slack)}
      height="28"
    />
    <Ticks stretch={@stretch}/>
    <line
      class="intended"
      x1={@stretch.percent(@intended)}
      x2={@stretch.percent(@intended)}
      y1="16"
      y2="33"
    />
    for total in scaling.choices() {
      x = @stretch.percent(scaling.expected(total).units)
      <g class="pin" class.chosen={chosen == total}>
        <line x1={x} x2={x} y1="8" y2="30"/>
        <circle cx={x} cy="8" r="5"/>
      </g>
    }
  </svg>
}

view Ticks(stretch: Stretch) {
  gap = stretch.step / 10

  for i in 1..(stretch.to - stretch.from) / gap {
    at = stretch.from + i * gap
    x = stretch.percent(at)
    <line
      class="tick"
      x1={x}
      x2={x}
      y1="20"
      y2={if i % 10 == 0 { 31 } else if i % 5 == 0 { 28 } else { 25 }}
    />
    if i % 10 == 0 and at >= 0 { <text x={x} y="44">{at / 10}</text> }
  }
}
