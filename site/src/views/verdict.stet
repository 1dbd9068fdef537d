// The three figures that the buyer came for.
import ../desk
import ../rules/units { metres }

pub view Verdict() {
  (layout, loss) = (desk.layout, desk.loss)

  <dl class="verdict" aria-live="polite">
    <div class.short={not layout.missing.is_empty()}>
      <dt>"Panels you can cut"</dt>
      <dd class="figure">"{layout.cuts.size} of {layout.required.size}"</dd>
      <dd>{missing_note()}</dd>
    </div>
    <div>
      <dt>"Consumed by flaws"</dt>
      <dd class="figure">{metres(loss.extra())}</dd>
      <dd>{consumed_note()}</dd>
    </div>
    <div>
      <dt>"Ask the mill for"</dt>
      <dd class="figure">{metres(loss.to_replace())}</dd>
      <dd>{request_note()}</dd>
    </div>
  </dl>
}

fn missing_note() -> Text {
  marks = desk.layout.missing.map(piece => piece.mark())
  match marks.size {
    0 if desk.panels.is_empty() => "No panels are listed yet"
    0 => "None missing"
    1..=6 => "Missing: {marks.join(", ")}"
    else => "Missing: {marks[..5].join(", ")} and {marks.size - 5} more"
  }
}

fn consumed_note() -> Text {
  (actual, flawless) = (desk.loss.actual, desk.loss.flawless)
  if desk.loss.is_under_flawless() {
    "{metres(actual.new_cloth)} of new cloth, against {metres(flawless.new_cloth)} if flawless"
  } else {
    "{metres(actual.total())} needed, against {metres(flawless.total())} if flawless"
  }
}

fn request_note() -> Text {
  loss = desk.loss
  purchase = loss.to_buy_after(desk.progress)
  if purchase > loss.to_buy() {
    return "With what is already cut, buy {metres(purchase)} more"
  }

  if purchase > 0 {
    return "The bolt was short anyway, so buy {metres(purchase)} more"
  }

  if loss.to_replace() == 0 { return "Nothing to claim" }
  value = desk.job.order.value_of(loss.to_replace()) else return "Add a price to see its value"
  "Worth {value}"
}
