// A whole plan at a glance: the bolt, and after it the new cloth for any missing pieces.
import ../rules/area { Area }
import ../rules/layout { Layout }
import ../rules/plan { Plan }
import ../rules/rows { row_length_for, rows_of }
import ../rules/units { metres }
import ./drawing { Drawing, Over, percent }

// `span` is the length of the longest plan that this one shares its scale with.
pub view PlanFigure(number: Int, plan: Plan, span: Int, children: view()) {
  (bolt, top_up) = (plan.bolt, plan.top_up)
  row_length = row_length_for(span, bolt)
  bolt_rows = rows_of(bolt.cloth.length, bolt.cloth.width, row_length)
  new_rows = rows_of(top_up.used(), bolt.cloth.width, row_length)

  <figure
    id="plan-{number}"
    class="plan"
    style.--row-length={row_length}
    style.--width={bolt.cloth.width}
  >
    <figcaption>children()</figcaption>
    if span <= row_length {
      <div class="plan-row">
        <Delivered number={2 * number} bolt={bolt} shown={bolt_rows[0]}/>
        if new_rows.first() is some(shown) {
          <NewCloth number={2 * number + 1} top_up={top_up} shown={shown}/>
        }
      </div>
    } else {
      for shown in bolt_rows key shown.along {
        <div class="plan-row">
          <p class="reach">{reach_of(shown)}</p>
          <Delivered number={2 * number} bolt={bolt} shown={shown}/>
        </div>
      }
      for shown in new_rows key shown.along {
        <div class="plan-row">
          <p class="reach">"New cloth, {reach_of(shown)}"</p>
          <NewCloth number={2 * number + 1} top_up={top_up} shown={shown}/>
        </div>
      }
    }
  </figure>
}

fn reach_of(shown: Area) -> Text { "{metres(shown.along)} to {metres(shown.end())}" }

view Delivered(number: Int, bolt: Layout, shown: Area) {
  <div style.--length={shown.length}>
    <Drawing number={number} cloth={bolt.cloth} shown={shown} cuts={bolt.cuts} class="delivered">
      for flaw in bolt.flaws {
        area = flaw.area().within(shown) else continue
        <Over area={area} shown={shown} class="flaw" class.minor={not flaw.is_visible}>
          <span class="pin">"{flaw.number}"</span>
        </Over>
      }
    </Drawing>
    <Extent used={bolt.used()} shown={shown}>{metres(bolt.used())}</Extent>
  </div>
}

view NewCloth(number: Int, top_up: Layout, shown: Area) {
  <div style.--length={shown.length}>
    <Drawing
      number={number}
      cloth={top_up.cloth}
      shown={shown}
      cuts={top_up.cuts}
      class="top-up"
    ></Drawing>
    <Extent used={top_up.used()} shown={shown}>"{metres(top_up.used())} new"</Extent>
  </div>
}

// A line under the cloth that's used. It runs on from row to row, and is labelled where it ends.
view Extent(used: Int, shown: Area, children: view()) {
  if used <= shown.along { return }

  <p
    class="extent"
    class.carried-on={shown.along > 0}
    class.runs-on={used > shown.end()}
    style.width="{percent(min(used, shown.end()) - shown.along, shown.length)}%"
  >
    if used <= shown.end() { children() }
  </p>
}
