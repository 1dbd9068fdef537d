// A whole plan at a glance: the bolt, and beside it the new cloth for any missing pieces.
import ../rules/cloth { Cloth }
import ../rules/plan { Plan }
import ../rules/units { metres }
import ./drawing { Drawing, Over, percent }

// `span` is how many centimetres the figure's width stands for, so figures can share a scale.
pub view PlanFigure(number: Int, plan: Plan, span: Int, children: view()) {
  (bolt, top_up) = (plan.bolt, plan.top_up)

  <figure id="plan-{number}" class="plan">
    <figcaption>children()</figcaption>
    <div class="lengths" style.--proportions={F64(span) / F64(bolt.cloth.width)}>
      <div style.--share={percent(bolt.cloth.length, span)}>
        <Drawing number={2 * number} cloth={bolt.cloth} cuts={bolt.cuts} class="delivered">
          for flaw in bolt.flaws {
            area = bolt.cloth.part_of(flaw.area()) else continue
            <Over area={area} cloth={bolt.cloth} class="flaw" class.minor={not flaw.is_visible}>
              <span class="pin">"{flaw.number}"</span>
            </Over>
          }
        </Drawing>
        if bolt.used() > 0 {
          <p class="extent" style.width="{percent(bolt.used(), bolt.cloth.length)}%">
            {metres(bolt.used())}
          </p>
        }
      </div>
      if top_up.used() > 0 {
        <div style.--share={percent(top_up.used(), span)}>
          <Drawing
            number={2 * number + 1}
            cloth={Cloth { ..top_up.cloth, length: top_up.used() }}
            cuts={top_up.cuts}
            class="top-up"
          ></Drawing>
          <p class="extent">"{metres(top_up.used())} new"</p>
        </div>
      }
    </div>
  </figure>
}
