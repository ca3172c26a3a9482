// A sample drawn to scale, under the outline of the size that it was meant to be.
import ../../share/panel_details { Outline }
import ../../share/samples { Dimensions }
import ./wording

// The larger of the two panels fills this box, and both stand on its bottom edge.
const box_width = 240.0
const box_height = 240.0

// The right half of a panel from the hem up, as fractions of its width and length.
fn half_outline(outline: Outline) -> List<(F64, F64)> {
  match outline {
    :body => [
      (0.5, 0.0), (0.5, 0.62), (0.41, 0.69), (0.41, 0.96), (0.18, 1.0), (0.15, 0.93), (0.07, 0.89),
    ]
    :sleeve => [(0.29, 0.0), (0.3, 0.1), (0.5, 0.76), (0.38, 0.8), (0.26, 0.94), (0.12, 1.0)]
    :rectangle => [(0.5, 0.0), (0.5, 1.0)]
  }
}

// `scale` is the drawing's units to a millimeter.
fn points(outline: Outline, size: Dimensions, scale: F64) -> Text {
  (width, length) = (F64(size.width.units) * scale, F64(size.length.units) * scale)
  right = half_outline(outline)
  corners = right + right.reversed().map(((x, y)) => (-x, y))
  corners
    .map(
      ((
        x,
        y,
      )) => "{(box_width / 2.0 + x * width).to_fixed(1)},{(box_height - y * length).to_fixed(1)}"
    )
    .join(" ")
}

view Outlines(outline: Outline, measured: Dimensions, intended: Dimensions) {
  scale = min(
    box_width / F64(max(measured.width, intended.width).units),
    box_height / F64(max(measured.length, intended.length).units),
  )

  <polygon class="measured" points={points(outline, measured, scale)}/>
  <polygon class="intended" points={points(outline, intended, scale)}/>
}

pub view Thumbnail(outline: Outline, measured: Dimensions, intended: Dimensions) {
  <svg class="thumbnail" viewBox="-4 -4 248 248" aria-hidden="true">
    <Outlines outline={outline} measured={measured} intended={intended}/>
  </svg>
}

pub view SampleDrawing(outline: Outline, measured: Dimensions, intended: Dimensions) {
  <figure>
    <svg viewBox="-4 -4 248 248" role="img" aria-label="The sample beside its intended size">
      <defs>
        <pattern id="stockinette" width="8" height="6" patternUnits="userSpaceOnUse">
          <rect class="yarn" width="8" height="6"/>
          <path class="stitch" d="M1 0.5 L4 5.5 L7 0.5"/>
        </pattern>
      </defs>
      <g fill="url(#stockinette)">
        <Outlines outline={outline} measured={measured} intended={intended}/>
      </g>
    </svg>
    <figcaption>
      <span class="key-measured">"Measured {wording.size(measured)}"</span>
      <span class="key-intended">"Intended {wording.size(intended)}"</span>
    </figcaption>
  </figure>
}
