// The groups of fields that the panel forms share.
import editing { Draft }
import ../../share/counts { Direction }
import ../../share/panel_details { Details, Outline }
import ../../share/typed_counts { TypedCount, TypedProgram }
import ./layout { Field }
import ./program_cards { RepeatStrip }
import ./wording

pub view DetailsFields(edit details: Draft<Details>) {
  <div class="fields">
    <Field label="Style" placeholder="Aran crew" value={edit @details.style} required/>
    <Field label="Panel" placeholder="Sleeve" value={edit @details.name} required/>
    <Field label="Size" placeholder="M" value={edit @details.size} required/>
  </div>
  <div class="fields">
    <Field label="Yarn and machine" placeholder="Optional" value={edit @details.yarn}/>
    <label>
      "Drawn as"
      <select value={edit @details.outline}>
        for outline in Outline.all { <option value={outline.name}>{outline.label}</option> }
      </select>
    </label>
  </div>
}

pub view ProgramFields(edit program: Draft<TypedProgram>) {
  <CountFields count={edit @program.stitches} direction={:width}/>
  <CountFields count={edit @program.rows} direction={:length}/>
  <p class="muted">
    "Each total is a whole number of repeats plus its edge. Count the selvedges at both sides as edge stitches, and the rib and cast-off as edge rows. Plain knitting has a repeat of 1."
  </p>
}

view CountFields(edit count: Draft<TypedCount>, direction: Direction) {
  live units = direction.units

  <fieldset>
    <legend>{direction.label}</legend>
    <div class="fields">
      <Field label="Total {@units}" inputmode="numeric" value={edit @count.total} required/>
      <Field label="Repeat, in {@units}" inputmode="numeric" value={edit @count.repeat} required/>
      <Field label="Edge {@units}, in all" inputmode="numeric" value={edit @count.edge} required/>
    </div>
    <div class="fit" role="status">
      if @count.value() is some(typed) {
        if typed.count() is some(fitted) {
          <RepeatStrip count={fitted} direction={direction}/>
          <p class="muted">{wording.make_up(fitted, direction)}</p>
        } else {
          <p class="warning">{typed.misfit(direction)}</p>
        }
      }
    </div>
  </fieldset>
}
