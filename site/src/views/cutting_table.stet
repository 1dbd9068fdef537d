// The bolt, unrolled beside a tape measure.
import ../desk
import ../rules/cloth { Cloth }
import ../rules/flaw { Flaw }
import ../rules/units { metres }
import ./drawing { Drawing, Over, percent, proportions }

pub view CuttingTable() {
  <section class="cutting-table dark" aria-label="Cutting table">
    <header>
      <hgroup>
        <h2>{desk.job.order.title()}</h2>
        <p>"{metres(desk.cloth.length)} × {desk.cloth.width} cm"</p>
      </hgroup>
    </header>
    <div id="table-top" class="table-top">
      <div class="unrolled" style.--proportions={proportions(desk.cloth)}>
        <Drawing id="bolt" number={0} layout={desk.layout}>
          for flaw in desk.flaws { <Pin flaw={flaw} cloth={desk.cloth}/> }
        </Drawing>
        <Tape length={desk.cloth.length}/>
      </div>
    </div>
    <Legend/>
  </section>
}

view Pin(flaw: Flaw, cloth: Cloth) {
  area = cloth.part_of(flaw.area()) else return

  <Over area={area} cloth={cloth} class="flaw" class.minor={not flaw.is_visible}>
    <span class="pin">"{flaw.number}"</span>
  </Over>
}

view Tape(length: Int) {
  <div class="tape" aria-hidden="true" style.--tick="{percent(10, length)}%">
    for metre in 0..length.ceil_div(100) {
      <span style.left="{percent(metre * 100, length)}%">"{metre} m"</span>
    }
  </div>
}

view Legend() {
  <ul class="legend">
    <li><i class="pin"></i>"Shows from the audience"</li>
    <li class="minor"><i class="pin"></i>"Minor"</li>
    <li><i class="hem swatch"></i>"Hem allowance, where a minor flaw can hide"</li>
  </ul>
}
