// The bolt, unrolled beside a tape measure.
import icons { Icon }
import page
import ../desk
import ../rules/units { metres }
import ./drawing { StageKeys, percent, proportions }
import ./flaw_fields { SelectedFlaw }
import ./pins { PinnedBolt }

const max_zoom = 3

pub view CuttingTable() {
  var pins_visible = true
  var zoom = 1

  // Whatever is in the middle of the table stays there.
  fn zoom_to(next: Int) {
    if page.rect("#worktop") is some(frame) and page.rect("#bolt") is some(bolt) {
      middle = (frame.x + frame.width / 2.0 - bolt.x) * F64(next) / F64(@zoom)
      Window.scroll("worktop", (middle - frame.width / 2.0).round().to_int() else 0, 0)
    }

    @zoom = next
  }

  <section class="cutting-table dark" aria-label="Cutting table" tabindex="-1">
    <header>
      <hgroup>
        <h2>
          {desk.job.order.title()}
          if desk.is_example { <span class="badge">"Example"</span> }
        </h2>
        <p>
          "{metres(desk.cloth.length)} × {desk.cloth.width} cm. "
          <span class="mouse-hint">"Click the cloth to pin a snag, or drag along a streak."</span>
          <span class="touch-hint">
            "Tap the cloth to pin a flaw, and pull its corner to size it."
          </span>
        </p>
      </hgroup>
      <div class="segmented" role="group" aria-label="Next pin">
        <button aria-pressed={@pins_visible} on.click={@pins_visible = true}>
          <i class="pin"></i>"Pin visible flaws"
        </button>
        <button class="minor" aria-pressed={not @pins_visible} on.click={@pins_visible = false}>
          <i class="pin"></i>"Pin minor flaws"
        </button>
      </div>
      <div class="zoom">
        <button
          class="ghost icon"
          aria-label="Zoom out"
          disabled={@zoom == 1}
          on.click={zoom_to(@zoom - 1)}
        >
          <Icon name={icons.zoom_out}/>
        </button>
        <button
          class="ghost icon"
          aria-label="Zoom in"
          disabled={@zoom == max_zoom}
          on.click={zoom_to(@zoom + 1)}
        >
          <Icon name={icons.zoom_in}/>
        </button>
      </div>
    </header>
    <div id="worktop" class="worktop" style.--zoom={@zoom}>
      <div class="unrolled" style.--proportions={proportions(desk.cloth.area())}>
        <PinnedBolt pins_visible={@pins_visible}/>
        <Tape length={desk.cloth.length}/>
      </div>
    </div>
    <Legend/>
    if desk.selected is some(flaw) { <SelectedFlaw key={flaw.number} flaw={flaw}/> }
  </section>
}

view Tape(length: Int) {
  <div class="tape" aria-hidden="true" style.--tick="{percent(10, length)}%">
    for metre in 0..length.ceil_div(100) {
      <span style.left="{percent(metre * 100, length)}%">"{metre} m"</span>
    }
  </div>
}

view Legend() {
  <ul class="legend">
    <li><i class="pin"></i>"Visible from the audience"</li>
    <li class="minor"><i class="pin"></i>"Minor"</li>
    <li><i class="hem swatch"></i>"Hem allowance, where a minor flaw can hide"</li>
    <StageKeys/>
  </ul>
}
