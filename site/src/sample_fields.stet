// The groups of fields in which a checker enters a sample.
import editing { Draft }
import ../../share/samples { Dimensions, Sample, VersionNumber }
import ../../src/versions { ShownVersion }
import ./layout { Field }
import ./wording

pub view SampleFields(edit sample: Draft<Sample>, versions: List<ShownVersion>) {
  var had_only_one = versions.size == 1

  // A panel's only version is filled in, which becomes a guess once there's a second.
  task ask_for_version {
    run while @had_only_one and versions.size > 1

    @sample.version = Draft.blank()
  }

  <VersionField version={edit @sample.version} versions={versions}/>
  <SizeFields kind="Measured" size={edit @sample.measured}/>
  <SizeFields kind="Intended" size={edit @sample.intended}/>
  <div class="fields">
    <Field label="Tolerance, ± cm" inputmode="decimal" value={edit @sample.tolerance} required/>
    <div></div>
  </div>
}

// Every correction rests on this, so it's never filled in when there's a choice.
pub view VersionField(edit version: Draft<VersionNumber>, versions: List<ShownVersion>) {
  <div>
    <label>
      "Version that was knitted"
      <select value={edit @version} required>
        <option value="">"Choose…"</option>
        for option in versions {
          <option value={option.number}>
            "Version {option.number}: {wording.totals(option.program)}"
          </option>
        }
      </select>
    </label>
  </div>
}

pub view SizeFields(kind: Str, edit size: Draft<Dimensions>) {
  <div class="fields">
    <Field label="{kind} width, cm" inputmode="decimal" value={edit @size.width} required/>
    <Field label="{kind} length, cm" inputmode="decimal" value={edit @size.length} required/>
  </div>
}
