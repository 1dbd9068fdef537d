// Every required piece, with where to cut it or why it can't be cut.
import fields
import icons { Icon }
import extra/data_table { column }
import ../desk
import ../presses
import ../rules/area { Area }
import ../rules/flaw { Flaw }
import ../rules/layout { spoils }
import ../rules/panel { Piece }
import ../rules/progress { Laid }
import ./amounts { Dimensions, InCentimetres, InMetres }
import ./drawing { StageKeys, tint_of }
import ./plan_figure { PlanFigure }

// A missing piece isn't laid anywhere.
data Row { piece: Piece, name: Text, laid: Laid? = none, note: Text }
Row is fields.Fields

// A piece that's spoiled or spare has several rows. Ticking a row leaves its id as it was.
fn Row.id(self) -> Text { @laid?.tick().name() else @piece.mark() }

pub view CuttingList() {
  live columns = [
    column("piece.line", "Mark", width: 80),
    column("laid.stage", "Cut", sortable: false, width: 88),
    column("name", "Panel", cell_class: "card-top"),
    column("laid.cut.area.along", "From the cut end"),
    column("laid.cut.area.across", "From the top edge"),
    column("piece.shape.length", "Size"),
    column("note", "Note", cell_class: "wrap"),
  ]
  live table = data_table.table(rows(), row => row.id(), @columns, is_paged: false)

  <header class="lead">
    <p>"Lay every panel with its top toward the cut end and its hem away from it."</p>
    <button on.click={Window.print()}><Icon name={icons.printer}/>"Print the cutting list"</button>
  </header>
  <PlanFigure number={1} plan={desk.progress} span={desk.progress.span()}>
    <b>{desk.job.order.title()}</b>
  </PlanFigure>
  <ul class="legend"><StageKeys/></ul>
  <data_table.Table
    table={@table}
    label="Pieces to cut"
    id="cuts"
    class="listing"
    empty="There's nothing to cut until you list some panels."
  >
    view cell(row, field) { <Cell row={row} field={field}/> }
  </data_table.Table>
}

view Cell(row: Row, field: Str) {
  (shape, stage) = (row.piece.shape, row.laid?.stage)

  match field {
    "laid.stage" => if row.laid is some(laid) { <CutBox laid={laid}/> }
    "piece.line" => <b class="mark {tint_of(row.piece.line)} is-{(stage else :planned).name}">
      {row.piece.mark()}
    </b>
    "name" => "{row.name}"
    "laid.cut.area.along" => if row.laid?.cut.area is some(area) {
      <InMetres length={area.along}/> " to " <InMetres length={area.end()}/>
    } else {
      "—"
    }
    "laid.cut.area.across" => if row.laid?.cut.area is some(area) {
      "{area.across} to " <InCentimetres length={area.far_side()}/>
    } else {
      "—"
    }
    "piece.shape.length" => <Dimensions length={shape.length} width={shape.width}/>
    else => <span class.danger={stage is none | some(:spoiled)}>{row.note}</span>
  }
}

// The second half of a double click would undo the first, or land on a row that has moved up.
view CutBox(laid: Laid) {
  tick = laid.tick()

  <input
    type="checkbox"
    aria-label="Cut {tick.name()}"
    checked={laid.stage != :planned}
    on.click={if presses.is_second_half(event) { event.prevent_default() }}
    on.change={if checked { desk.tick_off(tick) } else { desk.untick(tick) }}
  />
}

fn rows() -> List<Row> {
  (progress, job) = (desk.progress, desk.job)
  placed = progress.on_bolt()
    .sorted_by(it => (it.cut.area.along, it.cut.area.across))
    .map(laid => Row {
      piece: laid.cut.piece,
      name: job.name_of(laid.cut.piece),
      laid,
      note: note_on(laid),
    })

  placed + progress.bolt.missing.map(piece => Row {
    piece,
    name: job.name_of(piece),
    note: why_missing(piece),
  })
}

fn note_on(laid: Laid) -> Text {
  match laid.stage {
    :planned | :cut => hem_note(laid.cut.area)
    :spare => "Spare"
    :spoiled => {
      spoilers = desk.flaws.filter(flaw => spoils(flaw, laid.cut))
      "Spoiled by {if spoilers.size == 1 { "flaw" } else { "flaws" }} {numbers_of(spoilers)}"
    }
  }
}

fn hem_note(area: Area) -> Text {
  in_hem = desk.flaws.filter(flaw => flaw.area().overlaps(area))
  match in_hem.size {
    0 => "Clear"
    1 => "Flaw {numbers_of(in_hem)} in its hem"
    else => "Flaws {numbers_of(in_hem)} in its hem"
  }
}

fn numbers_of(flaws: [Flaw]) -> Text { flaws.map(flaw => "{flaw.number}").join(", ") }

fn why_missing(piece: Piece) -> Text {
  if desk.cloth.is_wide_enough_for(piece.shape.width) {
    "Missing: needs new cloth"
  } else {
    "Missing: too wide for this cloth"
  }
}
