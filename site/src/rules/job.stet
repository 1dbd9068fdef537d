// Everything that the buyer enters about one bolt.
import json { Json }
import ./area { Area }
import ./cloth { Cloth, max_length }
import ./flaw { Flaw }
import ./panel {
  Panel, Piece, a_copy_is_listed_below, entries_of, is_required, pieces_of,
  plain_lines_are_listed_in_order, repeats_line,
}
import ./tick { Obstacle, Tick, are_apart, is_on }

pub type Money = Decimal(2)

pub const max_price: Money = 1_000_000

pub type Price = Money where 0 <= it <= max_price

// What the claim says about the purchase. `price` is for a metre.
pub data Order {
  cloth_name: Text = "",
  mill: Text = "",
  reference: Text = "",
  buyer: Text = "",
  price: Price? = none,
  currency: Text = "EUR",
}

pub fn Order.title(self) -> Text {
  if @cloth_name.is_blank() { "Unnamed cloth" } else { @cloth_name.trim() }
}

// What a length in centimetres cost, to the nearest cent, or none if there's no price.
pub fn Order.value_of(self, length: Int) -> Text? {
  amount = cost_of(length, try @price)
  "{@currency.trim()} {amount.text().with_commas()}".trim()
}

fn cost_of(length: Size, price: Price) -> Money {
  // It's out by half a cent at most, and that half is rounded up.
  claim -50 < 100 * result.units - price.units * length <= 50

  Money.units((price.units * length + 50) / 100)
}

expect Order { price: 1000.01 }.value_of(150) == "EUR 1,500.02"
expect Order {}.value_of(150) is none

pub data Job {
  order: Order = Order {},
  cloth: Cloth,
  flaws: List<Flaw> = [],
  panels: List<Panel> = [],
  // These are in the order that they were made.
  ticks: List<Tick> = [],
  // How many of the last ticks came after the uncut pieces were planned. The search always gives
  // the same answer, so this is all that it takes to keep the plan.
  ticks_since_planning: Size = 0,
}
  where 1 <= cloth.length <= max_length
    and is_numbered_in_order(flaws)
    and ticks.all(tick => tick.clash_with(cloth, panels) is none)
    and are_apart(ticks)
    and ticks_since_planning <= ticks.size

pub Job is Json

// Pins are numbered one at a time, so only a damaged file gets this far.
const implausible_flaw_number = 1_000_000_000

pub fn Job.from_file(text: Str) -> Job? {
  job = try json.try_decode<Job>(text)
  if job.flaws.any(flaw => flaw.number >= implausible_flaw_number) { return none }
  job
}

// No two flaws share a number.
fn is_numbered_in_order(flaws: [Flaw]) -> Bool {
  every i in 1..flaws.size { flaws[i - 1].number < flaws[i].number }
}

pub fn Job.next_flaw_number(self) -> Int {
  // A new pin never replaces an old one.
  claim every flaw in @flaws { flaw.number < result }

  (@flaws.last()?.number else 0) + 1
}

// A flaw that has the next number, and has yet to be given its place and size.
pub fn Job.new_flaw(self, is_visible: Bool) -> Flaw {
  Flaw { number: @next_flaw_number(), is_visible, along: 0, across: 0, length: 1, width: 1 }
}

// Adds a flaw, or replaces the one that has its number.
pub fn Job.with_flaw(take self, flaw: Flaw) -> Job {
  // The layout can only avoid the flaws that it's given, so no other is lost, changed or made up.
  claim every other: Flaw {
    result.flaws.has(other)
      == if other.number == flaw.number { other == flaw } else { @flaws.has(other) }
  }

  claim result.order == @order and result.cloth == @cloth and result.panels == @panels
  claim result.ticks == @ticks

  flaws = @without_flaw(flaw.number).flaws + [flaw]
  Job { ..self, flaws: flaws.sorted_by(it => it.number) }
}

pub fn Job.without_flaw(take self, number: Int) -> Job {
  claim every flaw: Flaw {
    result.flaws.has(flaw) == (@flaws.has(flaw) and flaw.number != number)
  }

  claim result.order == @order and result.cloth == @cloth and result.panels == @panels
  claim result.ticks == @ticks

  Job { ..self, flaws: @flaws.filter(flaw => flaw.number != number) }
}

// Records a cut that the plan has.
pub fn Job.with_tick(self, tick: Tick) -> Job {
  claim result.ticks == @ticks + [tick] and result.uncut() == @uncut()
  claim result.planned_around() == @planned_around()

  Job { ..self, ticks: @ticks + [tick], ticks_since_planning: @ticks_since_planning + 1 }
}

pub fn Job.without_tick(self, tick: Tick) -> Job {
  claim result.ticks == @ticks.filter(other => other != tick)
  claim result.order == @order and result.cloth == @cloth and result.flaws == @flaws
  claim result.ticks.is_empty() or result.panels == @panels
  claim entries_of(result.panels) == entries_of(@panels)

  // The plan stays unless it was made around this cut, and is then made afresh around the others.
  claim result.planned_around()
    == if @planned_around().has(tick) { result.ticks } else { @planned_around() }

  ticks = @ticks.filter(other => other != tick)
  if ticks.is_empty() { return closed_up(@uncut()) }
  if @planned_around().has(tick) { return Job { ..self, ticks, ticks_since_planning: 0 } }
  Job { ..self, ticks, ticks_since_planning: @ticked_since().count(other => other != tick) }
}

// A tick that was a mistake costs nothing: unticking it brings back the very same job, but that the
// letters close up if it was the only one.
pub proof fn unticking_takes_back_a_tick(job: Job, tick: Tick) {
  require tick.clash_with(job.cloth, job.panels) is none and are_apart(job.ticks + [tick])
  claim job.with_tick(tick).without_tick(tick)
    == if job.ticks.is_empty() { closed_up(job) } else { job }

  spec ticked = job.with_tick(tick)
  prove every at in 0..job.ticks.size { not ticked.ticks[at].area().overlaps(tick.area()) }
  prove not job.ticks.has(tick)
  prove ticked.ticks.filter(other => other != tick) == job.ticks
  prove ticked.ticked_since() == job.ticked_since() + [tick]
  prove ticked.ticked_since().count(other => other != tick) == job.ticks_since_planning
}

// The cuts that had been made when the uncut pieces were planned.
pub fn Job.planned_around(self) -> List<Tick> { @ticks[..@ticks.size - @ticks_since_planning] }

pub fn Job.ticked_since(self) -> List<Tick> {
  claim @planned_around() + result == @ticks

  @ticks[@ticks.size - @ticks_since_planning..]
}

pub fn Job.planned_afresh(self) -> Job { Job { ..self, ticks_since_planning: 0 } }

// The same job with nothing ticked, which any edit can be tried on.
pub fn Job.uncut(self) -> Job { Job { ..self, ticks: [], ticks_since_planning: 0 } }

// Carries the cuts over to an edited copy of the uncut job, or fails with one that's in the way.
pub fn Job.changed_to(self, draft: Job) -> Job {
  // It's refused just if a cut would be off the cloth or the pattern, resized or off the list.
  claim succeeds == every tick in @ticks {
    is_on(draft.cloth, tick) and is_required(tick.piece, draft.panels)
  }

  claim if fails obstacle {
    @ticks.has(obstacle.tick)
      and not (is_on(draft.cloth, obstacle.tick) and is_required(obstacle.tick.piece, draft.panels))
  }

  // No cut moves or changes its mark, and while there are any, no line changes its place.
  claim if succeeds {
    result.ticks == @ticks and (@ticks.is_empty() or result.panels == draft.panels)
  }

  claim if succeeds {
    result.order == draft.order and result.cloth == draft.cloth and result.flaws == draft.flaws
  }

  claim if succeeds { entries_of(result.panels) == entries_of(draft.panels) }

  if @ticks.is_empty() { return closed_up(draft.uncut()) }
  for tick in @ticks {
    if tick.clash_with(draft.cloth, draft.panels) is some(clash) { fail Obstacle { tick, clash } }
  }

  keeps_plan = draft.what_plans_depend_on() == @what_plans_depend_on()
  Job {
    ..draft,
    ticks: @ticks,
    ticks_since_planning: if keeps_plan { @ticks_since_planning } else { 0 },
  }
}

// Adds a copy of a line, directly below it. No cut can be in the way of that.
pub fn Job.with_copy(self, line: Int) -> Job {
  require 0 <= line < @panels.size and not @panels[line].is_removed

  // The list reads as it did, but for the copy, which says just what its original does.
  claim repeats_line(@panels, result.panels, line)

  // No cut moves, none is the copy's, and while there are any, no line changes its letter.
  claim result.ticks == @ticks and every tick in @ticks { tick.piece.line < @panels.size }
  claim @ticks.is_empty() or result.panels[..@panels.size] == @panels
  claim result.order == @order and result.cloth == @cloth and result.flaws == @flaws

  added = Panel { ..@panels[line], copied_from: line }
  longer = Job { ..self, panels: @panels + [added], ticks_since_planning: 0 }
  proof a_copy_is_listed_below(@panels, longer.panels, line)
  if @ticks.is_empty() { closed_up(longer) } else { longer }
}

// Letters the lines from the top, and drops those that were removed.
fn closed_up(job: Job) -> Job {
  claim entries_of(result.panels) == entries_of(job.panels)

  panels = entries_of(job.panels)
  proof plain_lines_are_listed_in_order(panels)
  Job { ..job, panels }
}

fn Job.what_plans_depend_on(self) -> (Cloth, List<(Area, Bool)>, List<Piece>) {
  var cloth = @cloth
  cloth.along.first = cloth.along.first_start()
  cloth.across.first = cloth.across.first_start()
  flaws = @flaws.filter_map(flaw => (try cloth.part_of(flaw.area()), flaw.is_visible))
  (cloth, flaws, pieces_of(@panels))
}

pub fn Job.line_count(self) -> Int { @panels.count(panel => not panel.is_removed) }

pub fn Job.name_of(self, piece: Piece) -> Text {
  name = @panels.get(piece.line)?.name else ""
  if name.is_blank() { "Panel" } else { name.trim() }
}
