// A row for each size that could be graded, with its intended size and the counts that it's
// offered.
import fields
import extra/data_table
import ../../share/counts { Direction, Total }
import ../../share/samples { Cm, Dimensions, Span }
import ../../share/scaling { Scaling }
import ../../src/grading { OtherSize, Pick }
import ../../src/state { Basis }
import ./count_choice { CountRadio, Outcome, chosen_of }
import ./wording

// What the programmer has entered for one size. Each figure is none until they've typed or chosen
// it. The sizes are kept as typed, since a field that held a Span would keep its last one beside a
// slip.
pub data RowInput {
  is_picked: Bool = false,
  width: Text? = none,
  length: Text? = none,
  stitches: Total? = none,
  rows: Total? = none,
}

pub data SizeRow { basis: Basis, size: OtherSize, input: RowInput }

pub SizeRow is fields.Fields

// These give what its two fields show, which is the size's latest until they're typed in.
fn SizeRow.width(self) -> Text { @input.width else @size.intended?.width.text() else "" }
fn SizeRow.length(self) -> Text { @input.length else @size.intended?.length.text() else "" }

// Some phones only have a comma on their decimal keypad.
fn span(typed: Str) -> Span? { Span.of(try Cm.read(typed.trim().replace(",", "."))) }

fn is_slip(typed: Str) -> Bool { not typed.is_blank() and span(typed) is none }

fn SizeRow.intended(self) -> Dimensions? {
  Dimensions { width: try span(@width()), length: try span(@length()) }
}

fn SizeRow.scaled(self, direction: Direction) -> Scaling? {
  scaling.for_size(@basis.knitted, @basis.sample, @size.program, try @intended(), direction)
}

// Returns none until it has its intended size.
pub fn SizeRow.pick(self) -> Pick? {
  Pick {
    seen: @size.standing,
    intended: try @intended(),
    stitches: chosen_of(try @scaled(:width), @input.stitches),
    rows: chosen_of(try @scaled(:length), @input.rows),
  }
}

const columns = [
  data_table.column("panel", "Size", sortable: false, has_data: false),
  data_table.column(
    "intended",
    "Intended, cm",
    sortable: false,
    cell_class: "wrap",
    has_data: false,
  ),
  data_table.column("stitches", "Stitches", sortable: false, has_data: false),
  data_table.column("rows", "Rows", sortable: false, has_data: false),
]

// `on.enter` is given a panel's id and its new input.
pub view GradingTable(rows: List<SizeRow>, on.enter: (Text, RowInput)) {
  live table = data_table.table(rows, row => row.size.standing.id, columns)

  <data_table.Table
    class="grading"
    table={@table}
    label="Other sizes"
    empty="This panel has no other sizes."
  >
    view cell(row, field) {
      <Cell row={row} field={field} on.enter={on.enter((row.size.standing.id, value))}/>
    }
  </data_table.Table>
  if @table.page_count > 1 { <data_table.Footer table={@table}/> }
}

view Cell(row: SizeRow, field: Str, on.enter: RowInput) {
  // Whoever types in a size or chooses one of its counts means to grade it.
  live picked = RowInput { ..row.input, is_picked: true }
  live name = row.size.standing.details.size

  match (field, row.size.refusal) {
    ("panel", _) => <label class="size">
      <input
        type="checkbox"
        aria-label="Grade {@name}"
        checked={row.input.is_picked and row.size.refusal is none}
        disabled={row.size.refusal is not none}
        on.change={on.enter(RowInput { ..row.input, is_picked: checked })}
      />
      <span>
        <b>{@name}</b>
        <small>
          "v{row.size.standing.current}: {row.size.program.stitches.total} × {row.size.program.rows.total}"
        </small>
      </span>
    </label>
    ("intended", some(reason)) => <span class="refusal muted">{reason}</span>
    ("intended", none) => <div class="intended">
      <input
        inputmode="decimal"
        aria-label="Intended width of {@name}, cm"
        placeholder="Width"
        aria-invalid={is_slip(row.width())}
        value={row.width()}
        on.input={on.enter(RowInput { ..@picked, width: value })}
      />
      "×"
      <input
        inputmode="decimal"
        aria-label="Intended length of {@name}, cm"
        placeholder="Length"
        aria-invalid={is_slip(row.length())}
        value={row.length()}
        on.input={on.enter(RowInput { ..@picked, length: value })}
      />
      for direction in Direction.all {
        if row.scaled(direction) is some(offered) and offered.is_suspect() {
          <p class="alert warning">
            "That {direction.name} is more than a quarter out from the current {offered.expected(offered.current.total)} cm. Check the figures."
          </p>
        }
      }
    </div>
    ("stitches", none) => <Offered
      row={row}
      direction={:width}
      chosen={row.pick()?.stitches}
      on.choose={on.enter(RowInput { ..@picked, stitches: value })}
    />
    ("rows", none) => <Offered
      row={row}
      direction={:length}
      chosen={row.pick()?.rows}
      on.choose={on.enter(RowInput { ..@picked, rows: value })}
    />
    else => {}
  }
}

view Offered(row: SizeRow, direction: Direction, chosen: Total?, on.choose: Total) {
  offered = row.scaled(direction) else return
  name = row.size.standing.details.size

  <div class="counts {direction.name}" role="radiogroup" aria-label="{direction.label} of {name}">
    <small class="scaled">"Scaled: {offered.scaled().text().with_commas()}"</small>
    for total in offered.choices() {
      <label class="count">
        <CountRadio
          name="choice-{direction.name}-{row.size.standing.id}"
          aria-label="{wording.amount(total, direction)} for {name}"
          total={total}
          chosen={chosen}
          on.choose={on.choose(value)}
        />
        <b>{total.with_commas()}</b>
        <Outcome scaling={offered} total={total}/>
        if total == offered.suggested() { <span class="badge primary">"Suggested"</span> }
        if total == offered.current.total { <span class="badge">"Current"</span> }
      </label>
    }
  </div>
}
