// The counts that a sample leads to in one direction, with the sum that gave them.
import ../../share/counts { Count, Direction, Total }
import ../../share/scaling { Scaling }
import ./count_choice { CountRadio, Outcome }
import ./tape { Tape }
import ./wording

// If `chosen` is none, they're only for reading.
pub view Choices(scaling: Scaling, direction: Direction, chosen: Total?, on.choose: Total) {
  live reading = scaling.reading

  <fieldset class="choices {direction.name}" disabled={chosen is none}>
    <legend>
      <b>{direction.label}</b>
      <span class="sum muted">
        "{wording.amount(scaling.knitted, direction)} × {@reading.intended} ÷ {@reading.measured} = {scaling.scaled().text().with_commas()}"
      </span>
    </legend>
    <div class="options">
      for total in scaling.choices() {
        <label class="option">
          <CountRadio
            name="choice-{direction.name}"
            aria-label={wording.amount(total, direction)}
            total={total}
            chosen={chosen}
            on.choose={on.choose(value)}
          />
          <Choice scaling={scaling} direction={direction} total={total}/>
        </label>
      }
    </div>
    <Tape scaling={scaling} chosen={chosen}/>
    if not scaling.choices().any(total => scaling.would_pass(total)) {
      <p class="no-fit warning">
        "No whole number of repeats is within tolerance. To change the repeat or the edge, revise the panel by hand."
      </p>
    }
  </fieldset>
}

fn kind(scaling: Scaling, total: Total) -> Str {
  match (scaling.below() == total, scaling.above() == total) {
    (true, true) => "Exact"
    (true, false) => "Nearest below"
    (false, true) => "Nearest above"
    (false, false) => "No change"
  }
}

view Choice(scaling: Scaling, direction: Direction, total: Total) {
  excess = scaling.expected(total) - scaling.reading.intended
  change = total - scaling.current.total

  <span class="kind">
    {kind(scaling, total)}
    if total == scaling.suggested() { " " <span class="badge primary">"Suggested"</span> }
  </span>
  <span class="total">
    <strong>{total.with_commas()}</strong>
    " {direction.units}"
    if change == 0 { " (as knitted)" } else { " ({wording.signed(change)})" }
  </span>
  <small>{wording.make_up(Count { ..scaling.current, total }, direction)}</small>
  <Outcome scaling={scaling} total={total} remark=" · {wording.miss(excess, direction)}"/>
}
