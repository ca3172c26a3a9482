// What a sample measured, and how far out that is.
import ../../share/counts { Direction }
import ../../share/panel_details { Outline }
import ../../share/samples { Sample }
import ./sample_drawing { SampleDrawing }
import ./wording

pub view SampleCard(sample: Sample, outline: Outline) {
  <aside class="card stack">
    <h2>"Sample of version {sample.version}"</h2>
    <SampleDrawing outline={outline} measured={sample.measured} intended={sample.intended}/>
    <Readings sample={sample}/>
  </aside>
}

pub view Readings(sample: Sample) {
  <dl class="readings">
    for direction in Direction.all {
      reading = sample.along(direction)
      is_fine = reading.is_within_tolerance()
      <div>
        <dt>{direction.label}</dt>
        <dd class={if is_fine { "success" } else { "danger" }}>
          {wording.miss(reading.excess(), direction)}
        </dd>
        <dd class="muted">"{if is_fine { "Within" } else { "Outside" }} ±{sample.tolerance} cm"</dd>
      </div>
    }
  </dl>
  if Direction.all.any(direction => sample.along(direction).is_suspect()) {
    <p class="alert warning">"That's more than a quarter out. Check the figures."</p>
  }
}
