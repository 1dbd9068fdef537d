// Every required piece, with where to cut it or why it can't be cut.
import fields
import icons { Icon }
import extra/data_table { column }
import ../desk
import ../rules/area { Area }
import ../rules/panel { Piece }
import ../rules/units { metres }
import ./plan_figure { PlanFigure }

data Row { piece: Piece, name: Text, area: Area? = none, note: Text }
Row is fields.Fields

pub view CuttingList() {
  live columns = [
    column("piece.line", "Mark", width: 80),
    column("name", "Panel", cell_class: "card-top"),
    column("area.along", "From the cut end"),
    column("area.across", "From the top edge"),
    column("piece.shape.length", "Size"),
    column("note", "Note", cell_class: "wrap"),
  ]
  live table = data_table.table(rows(), row => row.piece.mark(), @columns, is_paged: false)

  <header class="lead">
    <p>"Lay every panel with its top toward the cut end and its hem away from it."</p>
    <button on.click={Window.print()}><Icon name={icons.printer}/>"Print the cutting list"</button>
  </header>
  <PlanFigure number={1} plan={desk.plans.actual} span={desk.plans.actual.span()}>
    <b>{desk.job.order.title()}</b>
  </PlanFigure>
  <data_table.Table
    table={@table}
    label="Pieces to cut"
    id="cuts"
    class="listing"
    empty="There's nothing to cut until you list some panels."
  >
    view cell(row, field) { <Cell row={row} field={field}/> }
  </data_table.Table>
}

view Cell(row: Row, field: Str) {
  match field {
    "piece.line" => <b class="mark tint-{row.piece.line % 6}">{row.piece.mark()}</b>
    "name" => "{row.name}"
    "area.along" => if row.area is some(area) {
      "{metres(area.along)} to {metres(area.end())}"
    } else {
      "—"
    }
    "area.across" => if row.area is some(area) {
      "{area.across} to {area.far_side()} cm"
    } else {
      "—"
    }
    "piece.shape.length" => "{row.piece.shape.length} × {row.piece.shape.width} cm"
    else => <span class.danger={row.area is none}>{row.note}</span>
  }
}

fn rows() -> List<Row> {
  (layout, job) = (desk.layout, desk.job)
  placed = layout.cuts.sorted_by(cut => (cut.area.along, cut.area.across)).map(cut => Row {
    piece: cut.piece,
    name: job.name_of(cut.piece),
    area: cut.area,
    note: hem_note(cut.area),
  })

  placed
    + layout.missing.map(piece => Row { piece, name: job.name_of(piece), note: why_missing(piece) })
}

fn hem_note(area: Area) -> Text {
  numbers = desk.flaws.filter(flaw => flaw.area().overlaps(area)).map(flaw => "{flaw.number}")
  match numbers.size {
    0 => "Clear"
    1 => "Flaw {numbers[0]} in its hem"
    else => "Flaws {numbers.join(", ")} in its hem"
  }
}

fn why_missing(piece: Piece) -> Text {
  if desk.cloth.is_wide_enough_for(piece.shape.width) {
    "Missing: needs new cloth"
  } else {
    "Missing: too wide for this cloth"
  }
}
