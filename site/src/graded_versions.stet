// Says where a graded version came from, and lists those that came from a request.
import ../../share/scaling
import ../../src/grading { GradedSize }
import ../../src/versions { ShownVersion }
import ./wording

// Gives "Intended 37.0 × 46.5 cm, expected 36.8 × 47.0 cm", or none if it wasn't graded.
fn sizes(version: ShownVersion) -> Text? {
  :graded(grade) = version.origin else return none
  (width, length) = scaling.expected_size(grade.basis.knitted, grade.basis.sample, version.program)
  "Intended {wording.size(grade.intended)}, expected {width} × {length} cm"
}

// This draws nothing for a version that wasn't graded.
pub view GradedFrom(version: ShownVersion) {
  if version.origin is :graded(grade) and sizes(version) is some(line) {
    <div class="graded-from">
      <a href="/requests/{grade.basis.request}">"Graded from request {grade.basis.request}"</a>
      <small>{line}</small>
    </div>
  }
}

pub view GradedSizes(given: List<GradedSize>) {
  <section class="card stack graded-sizes">
    <h2>"Graded from this request"</h2>
    <ul class="list">
      for size in given {
        version = size.version
        <li>
          <div>
            <a href="/panels/{size.panel_id}/versions/{version.number}">
              "{size.details.title()}, version {version.number}"
            </a>
            <small>{wording.totals(version.program)}</small>
            if sizes(version) is some(line) { <small>{line}</small> }
          </div>
        </li>
      }
    </ul>
  </section>
}
