// A version's stitch and row counts, each with a strip that shows its repeats and edges.
import icons { Icon }
import ../../share/counts { Count, Direction, Pattern, Program }
import ./wording

pub view ProgramCards(program: Program) {
  <div class="columns">
    for direction in Direction.all {
      count = program.along(direction)
      <div class="card count">
        <p><strong>{count.total.with_commas()}</strong> " {direction.units}"</p>
        <RepeatStrip count={count} direction={direction}/>
        <p class="muted">{wording.make_up(count, direction)}</p>
      </div>
    }
  </div>
}

// One unit across is one stitch or row, so a dashed line marks every other repeat. Edge stitches
// are drawn at both sides, and edge rows at the start, where the rib is.
pub view RepeatStrip(count: Count, direction: Direction) {
  Pattern { repeat, edge } = count.pattern
  start = if direction is :width { edge / 2 } else { edge }
  end = start + count.total - edge

  <svg class="strip" viewBox="0 0 {count.total} 2" preserveAspectRatio="none" aria-hidden="true">
    <line class="repeats" x1={start} x2={end} y1="1" y2="1"/>
    <line class="alternate" x1={start} x2={end} y1="1" y2="1" stroke-dasharray={repeat}/>
  </svg>
}

pub view TicketLink(panel_id: Str, number: Int) {
  <a class="button small end" href="/panels/{panel_id}/versions/{number}">
    <Icon name={icons.printer}/>
    "Knitting ticket"
  </a>
}
