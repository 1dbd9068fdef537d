// The words of the claim. The page and the plain text are both made from one Letter.
import ./comparison { Comparison }
import ./flaw { Flaw }
import ./job { Job, Order }
import ./loss { Loss }
import ./panel { listed_lines }
import ./plan { Plan }
import ./progress { Progress }
import ./units { metres }

pub data Entry { key label: Text, length: Int }

pub data Letter {
  heading: List<Text>,
  subject: Text,
  opening: Text,
  flaws: List<Text>,
  effect: Text,
  account: List<Entry>,
  // This is blank while nothing is ticked.
  already_cut: Text,
  request: Text,
  closing: List<Text>,
}

pub fn Letter.new(
  job: Job,
  plans: Comparison,
  loss: Loss,
  progress: Progress,
  date: Str,
) -> Letter {
  order = job.order
  flaws = flaws_on_cloth(job)
  topic = if loss.to_replace() > 0 { "Claim for flawed cloth" } else { "Inspection report" }
  Letter {
    heading: filled_in([order.mill, date]),
    subject: filled_in(["{topic}: {order.title()}", order.reference]).join(", "),
    opening: opening(job.cloth.length, flaws),
    flaws: flaws.map(describe),
    effect: effect(job, plans.actual),
    account: account(loss),
    already_cut: already_cut(progress),
    request: request(order, plans, loss, progress),
    closing: filled_in(["Yours faithfully,", order.buyer]),
  }
}

pub fn Letter.text(self) -> Text {
  sums = @account.map(entry => "{entry.label}: {metres(entry.length)}")
  blocks: List<Text> = [
    @heading.join("\n"),
    @subject,
    @opening,
    @flaws.join("\n"),
    @effect,
    sums.join("\n"),
    @already_cut,
    @request,
    @closing.join("\n"),
  ]
  filled_in(blocks).join("\n\n")
}

fn flaws_on_cloth(job: Job) -> List<Flaw> {
  // The mill can measure all that the letter describes.
  claim every flaw in result { job.cloth.holds(flaw.area()) }

  // Each flaw that starts on the cloth is there, and loses just what runs off it.
  spec entered =
    job.flaws.filter(flaw => flaw.along < job.cloth.length and flaw.across < job.cloth.width)
  claim result.size == entered.size
  claim every i, flaw in entered {
    Flaw { ..result[i], length: flaw.length, width: flaw.width } == flaw
      and result[i].length == min(flaw.length, job.cloth.length - flaw.along)
      and result[i].width == min(flaw.width, job.cloth.width - flaw.across)
  }

  job.flaws.filter_map(flaw => {
    part = try job.cloth.part_of(flaw.area())
    Flaw { ..flaw, length: part.length, width: part.width }
  })
}

fn filled_in(parts: [Text]) -> List<Text> {
  parts.filter(part => not part.is_blank()).map(part => "{part.trim()}")
}

fn opening(length: Int, flaws: [Flaw]) -> Text {
  start = "We have inspected the {metres(length)} that you supplied, and found"
  if flaws.is_empty() { return "{start} no flaws." }
  visible = flaws.count(flaw => flaw.is_visible)
  "{start} {flaws.size.with_noun("flaw", "flaws")}, of which {visible} would show from the audience."
}

fn describe(flaw: Flaw) -> Text {
  grade = if flaw.is_visible { "visible" } else { "minor" }
  place = "{metres(flaw.along)} from the cut end and {flaw.across} cm from the edge"
  "{flaw.number}. {flaw.kind.label} ({grade}), {flaw.length} × {flaw.width} cm, {place}"
}

fn effect(job: Job, plan: Plan) -> Text {
  (bolt, repeat) = (plan.bolt, job.cloth.along)
  pattern = if repeat.is_blank() { "" } else { "the {repeat.step} cm repeat matched and " }

  var text = "We need {bolt.required.size.with_noun("panel", "panels")}. "
  text += "With {pattern}minor flaws allowed in the hems, we can cut {bolt.cuts.size} from this bolt."

  var wanted = List<Text>()
  for line in listed_lines(job.panels) {
    cuts = plan.top_up.cuts.filter(cut => cut.piece.line == line)
    if cuts.first() is some(cut) { wanted.push("{cuts.size} × {job.name_of(cut.piece)}") }
  }

  if not wanted.is_empty() { text += " New cloth is needed for {wanted.join(", ")}." }
  too_wide = plan.top_up.missing.size
  if too_wide > 0 {
    text += " The figures leave out {too_wide} for which the cloth is too narrow."
  }

  text
}

fn account(loss: Loss) -> List<Entry> {
  // The account never shows a saving: it ends with what's needed, a flawless figure that's no more
  // than that, and the difference.
  spec last = result.size - 1
  claim last >= 2 and result[last - 1].length <= result[last - 2].length
  claim result[last].length == result[last - 2].length - result[last - 1].length

  // The mill can check the sum, since the parts add up to the total. Just where that's under the
  // flawless figure, the account has only the new cloth.
  claim if loss.actual.total() >= loss.flawless.total() {
    result[..last - 2].sum(part => part.length) == result[last - 2].length
      and result[last - 2].length == loss.actual.total()
      and result[last - 1].length == loss.flawless.total()
  } else {
    result.size == 3
      and result[0].length == loss.actual.new_cloth
      and result[1].length == loss.flawless.new_cloth
  }

  actual = loss.actual
  new_cloth = Entry { label: "New cloth for missing panels", length: actual.new_cloth }
  if loss.is_under_flawless() {
    return [
      new_cloth,
      Entry { label: "New cloth had the bolt been flawless", length: loss.flawless.new_cloth },
      Entry { label: "New cloth that the flaws make necessary", length: loss.shortfall() },
    ]
  }

  parts = [
    Entry { label: "Cut from this bolt", length: actual.cut },
    Entry { label: "Flawed cloth past the last panel", length: actual.spoiled },
    new_cloth,
  ]
  totals = [
    Entry { label: "Total needed", length: actual.total() },
    Entry { label: "Needed had the cloth been flawless", length: loss.flawless.total() },
    Entry { label: "Extra cloth consumed by the flaws", length: loss.extra() },
  ]

  parts.filter(part => part.length > 0) + totals
}

fn already_cut(progress: Progress) -> Text {
  if progress.ticks.is_empty() { return "" }

  (pieces, length) = (progress.ticks.size.with_noun("piece", "pieces"), progress.top_up.used())
  needed: Text = if length == 0 { "no new cloth" } else { "{metres(length)} of new cloth" }
  "These figures are for the uncut bolt. We have cut {pieces}, and now need {needed}."
}

fn request(order: Order, plans: Comparison, loss: Loss, progress: Progress) -> Text {
  length = loss.to_replace()
  if length == 0 and progress.ticks.any(tick => progress.is_spoiled(tick)) {
    return "We ask for no replacement."
  }

  if length == 0 and plans.bolt_gives_less() {
    return "The flaws leave less that we can cut from this bolt. They add nothing to the new cloth that we needed anyway, so we ask for no replacement."
  }

  if length == 0 {
    return "We have lost no cloth to flaws, and ask for no replacement."
  }

  worth = order.value_of(length).map(value => ", worth {value}") else ""
  "Please replace {metres(length)}{worth}. That is {grounds(loss)}.{delivery(loss, progress)}"
}

fn grounds(loss: Loss) -> Text {
  if loss.to_replace() == loss.cloth.length { return "the whole bolt" }

  is_rounded = loss.to_replace() > max(loss.extra(), loss.shortfall())
  rounding = if is_rounded { ", rounded up to whole repeats" } else { "" }
  if loss.shortfall() > loss.extra() {
    "the {metres(loss.shortfall())} of new cloth that the flaws make necessary{rounding}, since a panel has to be cut whole"
  } else {
    "the extra cloth consumed{rounding}"
  }
}

// The missing panels only fit the new cloth if it comes as their plan assumes.
fn delivery(loss: Loss, progress: Progress) -> Text {
  if progress.top_up.used() == 0 { return "" }

  repeat = loss.cloth.along
  var text = " Please send it in one length from the same dye lot"
  if not repeat.is_blank() {
    text += ", beginning at the point in the pattern that is {repeat.first_start()} cm from our cut end"
  }

  purchase = loss.to_buy_after(progress)
  if purchase > 0 {
    text += ", and add {metres(purchase)} to that length at our expense"
  }

  text + "."
}
