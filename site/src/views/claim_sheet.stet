// The claim to send to the mill, beside the details of the order.
import icons { Icon }
import locale
import widgets/toasts
import ../desk
import ../rules/job { Money, max_price }
import ../rules/letter { Letter }
import ../rules/progress { Progress }
import ../rules/range { Range }
import ../rules/units { metres }
import ./measure { Measure }
import ./plan_figure { PlanFigure }

pub view ClaimSheet() {
  var today = todays_date()
  live letter = Letter(desk.job, desk.plans, desk.loss, desk.progress, @today)

  task follow_the_calendar {
    loop {
      await sleep(1m)
      @today = todays_date()
    }
  }

  action copy_letter() {
    skip if running

    if await Clipboard.write(@letter.text()) {
      toasts.show("Copied, ready to paste into an email.", kind: :success)
    } else {
      toasts.show(
        "This browser wouldn't copy it. Select the letter and copy it by hand.",
        kind: :error,
      )
    }
  }

  if desk.panels.is_empty() {
    <p class="empty">
      "List the panels first. The claim is for the cloth that they lose to the flaws."
    </p>
    return
  }

  <div class="claim">
    <aside class="stack">
      <OrderFields/>
      <div class="row">
        <button class="primary" on.click={Window.print()}>
          <Icon name={icons.printer}/>"Print the claim"
        </button>
        <button on.click={copy_letter()}><Icon name={icons.clipboard}/>"Copy as text"</button>
      </div>
    </aside>
    <Paper letter={@letter}/>
  </div>
}

fn todays_date() -> Text { locale.moment_date(Clock.now(), :long) }

view OrderFields() {
  order = desk.job.order

  <fieldset>
    <legend>"The order"</legend>
    <label class="whole-row">
      "Mill" <input value={order.mill} on.change={desk.change(job => job.order.mill = value)}/>
    </label>
    <label class="whole-row">
      "Order reference"
      <input value={order.reference} on.change={desk.change(job => job.order.reference = value)}/>
    </label>
    <Measure
      label="Price per metre"
      unit=""
      range={Range {
        unit: :money(order.currency),
        least: 0,
        most: max_price.units,
        allows_blank: true,
      }}
      value={order.price?.units}
      on.update={desk.change(job => job.order.price = Money.units(value))}
      on.clear={desk.change(job => job.order.price = none)}
    />
    <label>
      "Currency"
      <input value={order.currency} on.change={desk.change(job => job.order.currency = value)}/>
    </label>
    <label class="whole-row">
      "Signed by"
      <input value={order.buyer} on.change={desk.change(job => job.order.buyer = value)}/>
    </label>
  </fieldset>
}

view Paper(letter: Letter) {
  (actual, flawless) = (Progress.uncut(desk.plans.actual), Progress.uncut(desk.plans.flawless))
  span = max(actual.span(), flawless.span())

  <article class="paper light">
    <p class="lines">{letter.heading.join("\n")}</p>
    <h2>{letter.subject}</h2>
    <p>{letter.opening}</p>
    <ul>
      for line in letter.flaws { <li>{line}</li> }
    </ul>
    <p>{letter.effect}</p>
    <PlanFigure number={1} plan={actual} span={span}><i>"As delivered"</i></PlanFigure>
    <PlanFigure number={2} plan={flawless} span={span}><i>"Had it been flawless"</i></PlanFigure>
    <dl class="account">
      for entry in letter.account {
        <div><dt>{entry.label}</dt><dd>{metres(entry.length)}</dd></div>
      }
    </dl>
    if not letter.already_cut.is_empty() { <p class="already-cut">{letter.already_cut}</p> }
    <p class="request">{letter.request}</p>
    <p class="lines">{letter.closing.join("\n")}</p>
  </article>
}
