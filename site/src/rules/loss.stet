// How much cloth the flaws consumed, and how much to ask the mill for. Lengths are in centimetres.
import ./cloth { Cloth }
import ./comparison { Comparison, SoundBolt }
import ./flaw { Flaw }
import ./layout { Layout, are_harmless }
import ./plan { Plan }
import ./progress { Progress }
import ./tail { spoiled_tail }

// The cloth that a plan takes. `spoiled` is the flawed cloth past the last panel.
pub data Usage { cut: Size, spoiled: Size = 0, new_cloth: Size }

pub fn Usage.total(self) -> Int { @cut + @spoiled + @new_cloth }

pub data Loss { cloth: Cloth, actual: Usage, flawless: Usage }
  where flawless.new_cloth <= actual.new_cloth

pub fn Loss.new(plans: Comparison) -> Loss {
  // Each figure can be measured on the plans that the letter draws.
  claim result.cloth == plans.actual.bolt.cloth
  claim ends_at(plans.actual.bolt, result.actual.cut)
  claim ends_at(plans.actual.top_up, result.actual.new_cloth)
  claim ends_at(plans.flawless.bolt, result.flawless.cut)
  claim ends_at(plans.flawless.top_up, result.flawless.new_cloth)
  claim result.flawless.spoiled == 0
  claim result.actual.spoiled
    == if result.shortfall() > 0 { spoiled_tail(plans.actual.bolt) } else { 0 }

  var actual = usage(plans.actual)
  flawless = usage(plans.flawless)

  // Flaws past the last panel are only a loss if that cloth was needed.
  if actual.new_cloth > flawless.new_cloth { actual.spoiled = spoiled_tail(plans.actual.bolt) }
  Loss { cloth: plans.actual.bolt.cloth, actual, flawless }
}

// Every piece is within this length of the cloth, and no shorter length would do.
spec fn ends_at(layout: Layout, length: Int) -> Bool {
  (every cut in layout.cuts { cut.area.along + cut.piece.shape.length <= length })
    and (length == 0
      or any cut in layout.cuts { cut.area.along + cut.piece.shape.length == length })
}

fn usage(plan: Plan) -> Usage {
  Usage { cut: plan.bolt.used(), new_cloth: plan.top_up.used() }
}

// The extra cloth that the flaws consumed.
pub fn Loss.extra(self) -> Int {
  claim result == max(
    0,
    (@actual.cut - @flawless.cut)
      + (@actual.spoiled - @flawless.spoiled)
      + (@actual.new_cloth - @flawless.new_cloth),
  )

  max(@actual.total() - @flawless.total(), 0)
}

// The new cloth that's only needed because of the flaws. It can be more than the extra, since a
// panel that's a few centimetres short has to be replaced whole.
pub fn Loss.shortfall(self) -> Int { @actual.new_cloth - @flawless.new_cloth }

// The flawed plan can take less in all, since a bolt's uncut end isn't counted. Side by side, the
// totals would then say that the flaws had saved cloth.
pub fn Loss.is_under_flawless(self) -> Bool { @actual.total() < @flawless.total() }

// Patterned cloth is only useful in whole repeats, so the request is rounded up to those.
pub fn Loss.to_replace(self) -> Int {
  spec owed = max(@actual.total() - @flawless.total(), @actual.new_cloth - @flawless.new_cloth)

  // The buyer isn't left short, unless she's already asking for the whole bolt again.
  claim result == @cloth.length or (result >= owed and result % @cloth.along.step == 0)

  // The mill isn't asked for more than it sent, or for a whole repeat more than was lost.
  claim 0 <= result <= @cloth.length
  claim if owed <= 0 { result == 0 } else { result < owed + @cloth.along.step }

  step = @cloth.along.step
  min(max(@extra(), @shortfall()).ceil_div(step) * step, @cloth.length)
}

// The new cloth that the replacement wouldn't cover, because the bolt was too short to begin with.
pub fn Loss.to_buy(self) -> Int {
  // With the replacement it covers the new cloth, and she buys no more than that takes.
  claim result >= 0 and @to_replace() + result >= @actual.new_cloth
  claim result == 0 or @to_replace() + result == @actual.new_cloth

  // She buys no more than she would have anyway, unless the mill is replacing the whole bolt.
  claim result <= @flawless.new_cloth or @to_replace() == @cloth.length

  max(@actual.new_cloth - @to_replace(), 0)
}

// Her purchase as the cutting stands. The request is still that for the uncut bolt.
pub fn Loss.to_buy_after(self, progress: Progress) -> Int {
  spec needed = progress.top_up.used()

  // With the replacement it covers the new cloth now needed, and she buys no more than that takes.
  claim result >= 0 and @to_replace() + result >= needed
  claim result == 0 or @to_replace() + result == needed
  claim if needed == @actual.new_cloth { result == @to_buy() }

  max(progress.top_up.used() - @to_replace(), 0)
}

// The mill is never asked to pay for flaws that spoil no panel of the plan that's shown with none.
pub proof fn harmless_flaws_cost_nothing(sound: SoundBolt, flaws: [Flaw]) {
  claim if sound.compared_with([]) returns shown and sound.compared_with(flaws) returns plans {
    if are_harmless(flaws, shown.actual.bolt) {
      Loss(plans).extra() == 0 and Loss(plans).to_replace() == 0
    }
  }
}

// The whole sum, from the four layouts to the request, with none of the arithmetic above. However
// little of the tail is charged for, the buyer gets the new cloth that the flaws make necessary, or
// else the whole bolt again.
pub proof fn the_request_follows_from_the_layouts(plans: Comparison) {
  spec cloth = plans.actual.bolt.cloth
  spec more_bolt = plans.actual.bolt.used() - plans.flawless.bolt.used()
  spec more_new = plans.actual.top_up.used() - plans.flawless.top_up.used()
  spec consumed = more_bolt
    + more_new
    + if more_new > 0 { spoiled_tail(plans.actual.bolt) } else { 0 }
  spec owed = max(max(consumed, more_new), 0)
  spec loss = Loss(plans)
  spec request = loss.to_replace()
  claim loss.extra() == max(consumed, 0) and loss.shortfall() == max(more_new, 0)
  claim request <= cloth.length and request < owed + cloth.along.step
  claim request == cloth.length or (request >= owed and request % cloth.along.step == 0)
}

// The page gives a short bolt as the reason for any purchase.
pub proof fn a_long_enough_bolt_leaves_nothing_to_buy(plans: Comparison) {
  require plans.flawless.top_up.cuts.is_empty()
  claim Loss(plans).to_buy() == 0
}
