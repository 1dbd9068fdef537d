// The flaws as a table, with what becomes of each.
import fields
import icons { Icon }
import extra/data_table { column }
import ../desk
import ../rules/fate { fate_of }
import ../rules/flaw { Flaw }
import ./amounts { Dimensions, InCentimetres, InMetres }
import ./flaw_fields { NewFlawDialog }

data Row { flaw: Flaw, fate: Text }
Row is fields.Fields

pub view FlawList() {
  var is_adding = false

  live rows = desk.flaws.map(flaw => Row { flaw, fate: fate_of(flaw, desk.progress) })
  live columns = [
    column("flaw.number", "Pin", width: 72),
    column("flaw.kind", "Flaw", cell_class: "card-top"),
    column("flaw.is_visible", "From the audience"),
    column("fate", "When you cut"),
    column("flaw.along", "From the cut end"),
    column("flaw.across", "From the top edge"),
    column("flaw.length", "Size"),
  ]
  live table = data_table.table(@rows, row => "{row.flaw.number}", @columns, is_paged: false)

  <header class="lead">
    <p>"No panel may contain a visible flaw. A minor one may only fall in a hem allowance."</p>
    <button
      on.click={
        desk.select(none)
        @is_adding = true
      }
    >
      <Icon name={icons.ruler}/>"Pin by measurement"
    </button>
  </header>
  <data_table.Table
    table={@table}
    label="Pinned flaws"
    id="flaws"
    class="listing"
    empty="No flaws yet. Click the cloth where you find one."
  >
    view cell(row, field) { <Cell row={row} field={field}/> }
  </data_table.Table>
  if @is_adding { <NewFlawDialog on.close={@is_adding = false}/> }
}

view Cell(row: Row, field: Str) {
  flaw = row.flaw

  match field {
    "flaw.number" => <button
      class="pin"
      class.minor={not flaw.is_visible}
      aria-label="Edit flaw {flaw.number}"
      on.click={go_to(flaw)}
    >
      "{flaw.number}"
    </button>
    "flaw.kind" => "{flaw.kind.label}"
    "flaw.is_visible" => if flaw.is_visible { "Visible" } else { "Minor" }
    "flaw.along" => <InMetres length={flaw.along}/>
    "flaw.across" => <InCentimetres length={flaw.across}/>
    "flaw.length" => <Dimensions length={flaw.length} width={flaw.width}/>
    else => "{row.fate}"
  }
}

fn go_to(flaw: Flaw) {
  desk.select(flaw.number)
  has_pin = desk.cloth.part_of(flaw.area()) is not none
  Window.focus(if has_pin { "pin-{flaw.number}" } else { "selected-flaw" })
}
