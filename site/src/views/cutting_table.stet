// The bolt, unrolled beside a tape measure.
import ../desk
import ../rules/units { metres }
import ./drawing { percent, proportions }
import ./flaw_fields { SelectedFlaw }
import ./pins { PinnedBolt }

pub view CuttingTable() {
  var pins_visible = true

  <section class="cutting-table dark" aria-label="Cutting table" tabindex="-1">
    <header>
      <hgroup>
        <h2>{desk.job.order.title()}</h2>
        <p>
          "{metres(desk.cloth.length)} × {desk.cloth.width} cm. Click the cloth to pin a snag, or drag along a streak."
        </p>
      </hgroup>
      <div class="segmented" role="group" aria-label="Next pin">
        <button aria-pressed={@pins_visible} on.click={@pins_visible = true}>
          <i class="pin"></i>"Pin visible flaws"
        </button>
        <button class="minor" aria-pressed={not @pins_visible} on.click={@pins_visible = false}>
          <i class="pin"></i>"Pin minor flaws"
        </button>
      </div>
    </header>
    <div id="table-top" class="table-top">
      <div class="unrolled" style.--proportions={proportions(desk.cloth)}>
        <PinnedBolt pins_visible={@pins_visible}/>
        <Tape length={desk.cloth.length}/>
      </div>
    </div>
    <Legend/>
    if desk.selected is some(flaw) { <SelectedFlaw key={flaw.number} flaw={flaw}/> }
  </section>
}

view Tape(length: Int) {
  <div class="tape" aria-hidden="true" style.--tick="{percent(10, length)}%">
    for metre in 0..length.ceil_div(100) {
      <span style.left="{percent(metre * 100, length)}%">"{metre} m"</span>
    }
  </div>
}

view Legend() {
  <ul class="legend">
    <li><i class="pin"></i>"Visible from the audience"</li>
    <li class="minor"><i class="pin"></i>"Minor"</li>
    <li><i class="hem swatch"></i>"Hem allowance, where a minor flaw can hide"</li>
  </ul>
}
