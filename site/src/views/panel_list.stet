// The wardrobe's list of panels, which is edited in place.
import fields
import icons { Icon }
import extra/data_table { actions_column, column }
import widgets/toasts
import ../desk
import ../rules/cloth { Distance, Length, Width }
import ../rules/panel { Panel, Shape, letter_of }

// A new panel starts at a usual size for its garment.
table Garment | label: Str | shape: Shape {
  skirt       | "Skirt"    | Shape { length: 120, width: 65, hem: 10 }
  cloak       | "Cloak"    | Shape { length: 190, width: 90, hem: 12 }
}

data Row { line: Int, panel: Panel, missing: Int }
Row is fields.Fields

pub view PanelList() {
  live rows = List.filled_by(desk.panels.size, line => Row {
    line,
    panel: desk.panels[line],
    missing: desk.layout.missing.count(piece => piece.line == line),
  })

  live columns = [
    column("line", "Mark", sortable: false, width: 72),
    column("panel.name", "Panel", sortable: false),
    column("panel.quantity", "How many", sortable: false),
    column("panel.shape.length", "Length, cm", sortable: false),
    column("panel.shape.width", "Width, cm", sortable: false),
    column("panel.shape.hem", "Hem, cm", sortable: false),
    column("missing", "From this bolt", sortable: false, width: 170),
    actions_column("Remove"),
  ]
  live table = data_table.table(@rows, row => "{row.line}", @columns, is_paged: false)

  <header class="lead">
    <p>
      "Give each size as it's cut. The length includes the hem allowance, at the panel's far end."
    </p>
    for garment in Garment.all {
      <button on.click={add(garment)}><Icon name={icons.plus}/>"Add a {garment.name} panel"</button>
    }
  </header>
  <data_table.Table
    table={@table}
    label="Required panels"
    id="panels"
    class="listing"
    empty="No panels yet. Add the first one that the wardrobe needs."
  >
    view cell(row, field) { <Cell row={row} field={field}/> }
  </data_table.Table>
}

view Cell(row: Row, field: Str) {
  (line, panel, shape) = (row.line, row.panel, row.panel.shape)
  letter = letter_of(line)

  match field {
    "line" => <b class="mark tint-{line % 6}">{letter}</b>
    "panel.name" => <input
      id="panel-{line}"
      aria-label="Name of {letter}"
      value={panel.name}
      on.change={update(line, Panel { ..panel, name: value })}
    />
    "panel.quantity" => <input
      inputmode="numeric"
      aria-label="How many of {letter}"
      value={panel.quantity}
      on.change={update(line, Panel { ..panel, quantity: value })}
    />
    "panel.shape.length" => <input
      inputmode="numeric"
      aria-label="Length of {letter}"
      value={shape.length}
      on.change={resize(row, value, shape.width, shape.hem)}
    />
    "panel.shape.width" => <input
      inputmode="numeric"
      aria-label="Width of {letter}"
      value={shape.width}
      on.change={resize(row, shape.length, value, shape.hem)}
    />
    "panel.shape.hem" => <input
      inputmode="numeric"
      aria-label="Hem of {letter}"
      value={shape.hem}
      on.change={resize(row, shape.length, shape.width, value)}
    />
    "missing" => <Outcome row={row}/>
    else => <button class="ghost icon" aria-label="Remove {letter}" on.click={remove(line)}>
      <Icon name={icons.trash}/>
    </button>
  }
}

view Outcome(row: Row) {
  if not desk.cloth.is_wide_enough_for(row.panel.shape.width) {
    <span class="status danger">"Too wide"</span>
  } else if row.missing > 0 {
    <span class="status danger">"{row.missing} missing"</span>
  } else {
    <span class="status success">"All placed"</span>
  }
}

fn add(garment: Garment) {
  line = desk.panels.size
  panel = Panel { name: garment.label, shape: garment.shape, quantity: 1 }
  desk.change(job => job.panels.push(panel))
  Window.focus("panel-{line}")
}

fn update(line: Int, panel: Panel) { desk.change(job => job.panels[line] = panel) }

fn remove(line: Int) { desk.change(job => job.panels.remove(line)) }

fn resize(row: Row, length: Length, width: Width, hem: Distance) {
  if hem >= length {
    toasts.show("The hem has to be shorter than the panel, so that wasn't changed.", kind: :warning)
    return
  }

  update(row.line, Panel { ..row.panel, shape: Shape { length, width, hem } })
}
