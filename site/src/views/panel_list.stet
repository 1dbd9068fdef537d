// The wardrobe's list of panels, which is edited in place.
import fields
import icons { Icon }
import extra/data_table { actions_column, column }
import ../desk
import ../presses
import ../rules/cloth { max_length, max_width }
import ../rules/panel { Panel, Shape, letter_of, listed_lines, max_quantity }
import ../rules/range { Range, centimetres }
import ../typing
import ./drawing { tint_of }
import ./measure { Measure }

const hem_rule = "The hem has to be shorter than the panel."

// A new panel starts at a usual size for its garment.
table Garment | label: Str | shape: Shape {
  skirt       | "Skirt"    | Shape { length: 120, width: 65, hem: 10 }
  cloak       | "Cloak"    | Shape { length: 190, width: 90, hem: 12 }
}

data Row { line: Int, panel: Panel, missing: Int }
Row is fields.Fields

pub view PanelList() {
  live rows = listed_lines(desk.panels).map(line => Row {
    line,
    panel: desk.panels[line],
    missing: desk.layout.missing.count(piece => piece.line == line),
  })

  // The name has whatever width the others leave.
  live columns = [
    column("line", "Mark", sortable: false, width: 72),
    column("panel.name", "Panel", sortable: false),
    column("panel.quantity", "How many", sortable: false, width: 120),
    column("panel.shape.length", "Length, cm", sortable: false, width: 120),
    column("panel.shape.width", "Width, cm", sortable: false, width: 120),
    column("panel.shape.hem", "Hem, cm", sortable: false, width: 120),
    column("missing", "From this bolt", sortable: false, width: 130),
    actions_column("Copy or remove", width: 108),
  ]
  live table = data_table.table(@rows, row => "{row.line}", @columns, is_paged: false)

  <header class="lead">
    <p>
      "Give each size as it's cut. The length includes the hem allowance, at the panel's far end."
    </p>
    for garment in Garment.all {
      <button on.click={add(garment)}><Icon name={icons.plus}/>"Add a {garment.name} panel"</button>
    }
  </header>
  <data_table.Table
    table={@table}
    label="Required panels"
    id="panels"
    class="listing"
    empty="No panels yet. Add the first one that the wardrobe needs."
  >
    view cell(row, field) { <Cell row={row} field={field}/> }
  </data_table.Table>
}

view Cell(row: Row, field: Str) {
  (line, panel, shape) = (row.line, row.panel, row.panel.shape)
  letter = letter_of(line)

  match field {
    "line" => <b class="mark {tint_of(line)}">{letter}</b>
    "panel.name" => <input
      id="panel-{line}"
      aria-label="Name of {letter}"
      value={panel.name}
      on.change={update(line, Panel { ..panel, name: value })}
    />
    "panel.quantity" => <NumberCell
      line={line}
      label="How many"
      range={Range { unit: :pieces, least: 1, most: max_quantity }}
      number={panel.quantity}
      on.update={update(line, Panel { ..panel, quantity: value })}
    />
    "panel.shape.length" => <NumberCell
      line={line}
      label="Length"
      range={centimetres(shape.hem + 1, max_length)}
      note={hem_rule}
      number={shape.length}
      on.update={resize(row, Shape { ..shape, length: value })}
    />
    "panel.shape.width" => <NumberCell
      line={line}
      label="Width"
      range={centimetres(1, max_width)}
      number={shape.width}
      on.update={resize(row, Shape { ..shape, width: value })}
    />
    "panel.shape.hem" => <NumberCell
      line={line}
      label="Hem"
      range={centimetres(0, shape.length - 1)}
      note={hem_rule}
      number={shape.hem}
      on.update={resize(row, Shape { ..shape, hem: value })}
    />
    "missing" => <Outcome row={row}/>
    else => <Actions line={line}/>
  }
}

// The second half of a double click is ignored, since it may land on a line that has moved there.
view Actions(line: Int) {
  letter = letter_of(line)

  <div class="line-actions">
    // A press leaves the cursor where it is. Ending an entry then could move the button away.
    <button
      class="ghost icon"
      aria-label="Copy {letter}"
      on.mousedown={event.prevent_default()}
      on.click={if not presses.is_second_half(event) { await add_copy(line) }}
    >
      <Icon name={icons.copy_icon}/>
    </button>
    <button
      class="ghost icon"
      aria-label="Remove {letter}"
      on.click={if not presses.is_second_half(event) { remove(line) }}
    >
      <Icon name={icons.trash}/>
    </button>
  </div>
}

view NumberCell(line: Int, label: Str, range: Range, number: Int, note: Str = "", on.update: Int) {
  <Measure
    label={label}
    unit=""
    subject={:panel(line)}
    range={range}
    note={note}
    value={number}
    on.update={on.update(value)}
  />
}

view Outcome(row: Row) {
  if not desk.cloth.is_wide_enough_for(row.panel.shape.width) {
    <span class="status danger">"Too wide"</span>
  } else if row.missing > 0 {
    <span class="status danger">"{row.missing} missing"</span>
  } else {
    <span class="status success">"All placed"</span>
  }
}

fn add(garment: Garment) {
  line = desk.panels.size
  panel = Panel { name: garment.label, shape: garment.shape, quantity: 1 }
  desk.change(job => job.panels.push(panel))
  Window.focus("panel-{line}")
}

fn add_copy(line: Int) {
  // The copy may scroll the page, so that a double click ends on something else.
  presses.hold_cursor()

  // What has just been typed is saved first, before its line can change its letter.
  typing.leave_field()
  await next_draw()

  place = listed_lines(desk.panels).find(line) else return
  next = desk.job.with_copy(line)
  desk.save(next)
  if desk.job == next { Window.focus("panel-{listed_lines(next.panels)[place + 1]}") }
}

fn update(line: Int, panel: Panel) { desk.change(job => job.panels[line] = panel) }

fn remove(line: Int) { desk.change(job => job.panels[line].is_removed = true) }

fn resize(row: Row, shape: Shape) { update(row.line, Panel { ..row.panel, shape }) }
