// A sample drawn to scale, under the outline of the size that it was meant to be.
import ../../share/panel_details { Outline }
import ../../share/samples { Dimensions }
import ./wording

// The two panels share a hem, and together fill the middle of a square this big.
const box_size = 240.0

// The right half of a panel from the hem up, as fractions of its width and length.
fn half_outline(outline: Outline) -> List<(F64, F64)> {
  match outline {
    :body => [
      (0.5, 0.0), (0.5, 0.62), (0.41, 0.69), (0.41, 0.96), (0.18, 1.0), (0.15, 0.93), (0.07, 0.89),
    ]
    :sleeve => [(0.29, 0.0), (0.3, 0.1), (0.5, 0.76), (0.38, 0.8), (0.26, 0.94), (0.12, 1.0)]
    :rectangle => [(0.5, 0.0), (0.5, 1.0)]
  }
}

// `scale` is the drawing's units to a millimeter, and `hem` is how far down the panels end.
data Placing { scale: F64, hem: F64 }

fn placing_of(a: Dimensions, b: Dimensions) -> Placing {
  (width, length) = (F64(max(a.width, b.width).units), F64(max(a.length, b.length).units))
  scale = box_size / max(width, length)
  Placing { scale, hem: (box_size + length * scale) / 2.0 }
}

fn points(outline: Outline, size: Dimensions, placing: Placing) -> Text {
  (width, length) = (F64(size.width.units) * placing.scale, F64(size.length.units) * placing.scale)
  right = half_outline(outline)
  corners = right + right.reversed().map(((x, y)) => (-x, y))
  placed = corners.map(((x, y)) => (box_size / 2.0 + x * width, placing.hem - y * length))
  placed.map(((x, y)) => "{x.to_fixed(1)},{y.to_fixed(1)}").join(" ")
}

view Outlines(outline: Outline, measured: Dimensions, intended: Dimensions) {
  placing = placing_of(measured, intended)

  <polygon class="measured" points={points(outline, measured, placing)}/>
  <polygon class="intended" points={points(outline, intended, placing)}/>
}

pub view Thumbnail(outline: Outline, measured: Dimensions, intended: Dimensions) {
  <svg class="thumbnail" viewBox="-4 -4 248 248" aria-hidden="true">
    <Outlines outline={outline} measured={measured} intended={intended}/>
  </svg>
}

pub view SampleDrawing(outline: Outline, measured: Dimensions, intended: Dimensions) {
  <figure>
    <svg viewBox="-4 -4 248 248" role="img" aria-label="The sample beside its intended size">
      <defs>
        <pattern id="stockinette" width="8" height="6" patternUnits="userSpaceOnUse">
          <rect class="yarn" width="8" height="6"/>
          <path class="stitch" d="M1 0.5 L4 5.5 L7 0.5"/>
        </pattern>
      </defs>
      <g fill="url(#stockinette)">
        <Outlines outline={outline} measured={measured} intended={intended}/>
      </g>
    </svg>
    <figcaption>
      <span class="key-measured">"Measured {wording.size(measured)}"</span>
      <span class="key-intended">"Intended {wording.size(intended)}"</span>
    </figcaption>
  </figure>
}
