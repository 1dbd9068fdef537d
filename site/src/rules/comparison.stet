// The two plans that the claim compares: one for the bolt as it came, and one without its flaws.
//
// Each is found in up to two rounds. The first finds the fullest plan, which cuts the most area
// from the bolt. If that needs new cloth, the second looks for the thriftiest, which needs least.
//
// The search isn't exhaustive, and the mill shouldn't pay for its bad luck. So in each round, the
// flawed cloth starts from that round's flawless plan. It keeps that plan if no panel is spoiled,
// and otherwise tries sliding its pieces past the flaws, as well as searching.
import ./cloth { Cloth }
import ./flaw { Flaw }
import ./layout { are_harmless, spoil_only }
import ./mending { no_worse_than_mending, one_spoiled_panel_adds_a_row }
import ./panel { Piece }
import ./plan { FlawlessPlan, Plan, better_of, is_same_job, kept_despite, on_sound_cloth }
import ./search { lay_out }
import ./slide { slide_past }

// The plan for the cloth as it came, beside the plan for the same cloth without its flaws.
pub type Comparison { pub readonly actual: Plan, pub readonly flawless: FlawlessPlan }
  // The flaws are the only difference, so the mill can't be charged for any other.
  claim @flawless.bolt.cloth == @actual.bolt.cloth
  claim @flawless.bolt.required == @actual.bolt.required
  // The flaws never give a better plan, so they never seem to save new cloth.
  claim not @actual.is_better_than(@flawless)
  claim @flawless.top_up.used() <= @actual.top_up.used()
  // If a sound bolt would have been enough, one spoiled panel costs no more than its own length.
  claim every at, cut in @flawless.bolt.cuts {
    if @flawless.top_up.cuts.is_empty() and spoil_only(@actual.bolt.flaws, @flawless.bolt, at) {
      @actual.top_up.used() <= cut.piece.shape.length
    }
  }
  // Otherwise that panel may have to wait for the pattern, after the others on the new cloth.
  claim one_spoiled_panel_adds_a_row(@actual, @flawless)
  // If a sound bolt would have been enough, then so is a replacement for the whole of it.
  claim if @flawless.top_up.cuts.is_empty() { @actual.top_up.used() <= @actual.bolt.cloth.length }

// Whether the flaws keep some of the panels' area off the bolt. That needn't take more new cloth.
pub fn Comparison.bolt_gives_less(self) -> Bool {
  @actual.bolt.unplaced_area() > @flawless.bolt.unplaced_area()
}

// Each round's plan for a bolt before any flaw is pinned.
pub type SoundBolt { fullest: FlawlessPlan, thriftiest: FlawlessPlan }
  claim is_same_job(@thriftiest.bolt, @fullest.bolt)
  claim if not @fullest.needs_new_cloth() { @thriftiest == @fullest }

pub fn SoundBolt.new(cloth: Cloth, pieces: [Piece]) -> SoundBolt {
  claim result.thriftiest.bolt.cloth == cloth and result.thriftiest.bolt.required == pieces

  fullest = Plan(lay_out(cloth, [], pieces))
  SoundBolt { fullest, thriftiest: fullest.improved() }
}

// Plans the same job with these flaws, and sets that beside a plan without them.
pub fn SoundBolt.compared_with(self, flaws: [Flaw]) -> Comparison {
  claim is_same_job(result.actual.bolt, @thriftiest.bolt) and result.actual.bolt.flaws == flaws
  claim if flaws.is_empty() { result.actual.bolt.cuts == @thriftiest.bolt.cuts }

  // Flaws that miss every panel, or are minor and only in hems, change nothing.
  claim if are_harmless(flaws, @thriftiest.bolt) { are_cut_alike(result) }

  // Both plans have the same rounds. Giving just the flawless one a second would charge the mill
  // for the difference.
  fullest = fullest_plan(@fullest, flaws)
  if fullest.needs_new_cloth() {
    compare_fairly(thriftiest_plan(@thriftiest, fullest), @thriftiest)
  } else {
    compare_fairly(fullest, @fullest)
  }
}

spec fn are_cut_alike(plans: Comparison) -> Bool {
  plans.actual.bolt.cuts == plans.flawless.bolt.cuts
    and plans.actual.top_up.cuts == plans.flawless.top_up.cuts
}

// The first round on the flawed cloth.
fn fullest_plan(flawless: FlawlessPlan, flaws: [Flaw]) -> Plan {
  claim is_same_job(result.bolt, flawless.bolt) and result.bolt.flaws == flaws
  claim if are_harmless(flaws, flawless.bolt) { keeps_to(result, flawless) }

  if kept_despite(flawless, flaws) is some(unspoiled) { return unspoiled }

  searched = lay_out(flawless.bolt.cloth, flaws, flawless.bolt.required)
  slid = slide_past(flaws, flawless.bolt)
  Plan(if searched.is_fuller_than(slid) { searched } else { slid })
}

// The second round on the flawed cloth, which improves on the first.
fn thriftiest_plan(flawless: FlawlessPlan, fullest: Plan) -> Plan {
  proved require is_same_job(fullest.bolt, flawless.bolt)
  claim is_same_job(result.bolt, fullest.bolt) and result.bolt.flaws == fullest.bolt.flaws
  claim if are_harmless(fullest.bolt.flaws, flawless.bolt) { keeps_to(result, flawless) }
  claim is_no_worse_than_mending(result, flawless)

  flaws = fullest.bolt.flaws
  if kept_despite(flawless, flaws) is some(unspoiled) { return unspoiled }

  slid = slide_past(flaws, flawless.bolt)
  start = if slid.is_fuller_than(fullest.bolt) { better_of(fullest, Plan(slid)) } else { fullest }
  no_worse_than_mending(flawless, start).improved()
}

spec fn keeps_to(plan: Plan, flawless: Plan) -> Bool {
  plan.bolt.cuts == flawless.bolt.cuts
    and plan.bolt.missing == flawless.bolt.missing
    and plan.top_up == flawless.top_up
}

spec fn is_no_worse_than_mending(plan: Plan, flawless: Plan) -> Bool {
  one_spoiled_panel_adds_a_row(plan, flawless)
    and (flawless.needs_new_cloth() or plan.top_up.used() <= plan.bolt.cloth.length)
}

// With good luck, the plan that's found on the flawed cloth can even beat the flawless one. It
// would suit sound cloth too, and is then the fair one to compare with.
fn compare_fairly(found: Plan, flawless: FlawlessPlan) -> Comparison {
  proved require is_same_job(found.bolt, flawless.bolt)
    and is_no_worse_than_mending(found, flawless)
  claim is_same_job(result.actual.bolt, found.bolt) and result.actual.bolt.flaws == found.bolt.flaws
  claim one_spoiled_panel_adds_a_row(result.actual, flawless)
  claim if keeps_to(found, flawless) {
    are_cut_alike(result) and result.actual.bolt.cuts == flawless.bolt.cuts
  }

  // There's no difference if the flaws lead the search to fit what it couldn't on sound cloth.
  claim if flawless.needs_new_cloth() and not found.needs_new_cloth() { are_cut_alike(result) }

  // The fair plan gets better each time, so the loop ends.
  var actual = found, fair = flawless
  while actual.is_better_than(fair) {
    // The limits that mending sets hold for whichever plan is the fair one.
    invariant if fair.top_up.cuts.is_empty() { actual.top_up.used() <= actual.bolt.cloth.length }
    invariant one_spoiled_panel_adds_a_row(actual, fair)

    invariant if keeps_to(found, flawless) { actual == found and fair == flawless }
    invariant if flawless.needs_new_cloth() and not found.needs_new_cloth() {
      not actual.needs_new_cloth()
        and (fair.needs_new_cloth() or fair.bolt.cuts == actual.bolt.cuts)
    }

    fair = on_sound_cloth(actual)
    actual = no_worse_than_mending(fair, actual)
  }

  Comparison { actual, flawless: fair }
}
