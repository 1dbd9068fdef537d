// The two plans that the claim compares: one for the bolt as it came, and one without its flaws.
import ./cloth { Cloth }
import ./flaw { Flaw }
import ./layout { are_harmless, spoil_only }
import ./mending { no_worse_than_mending, one_spoiled_panel_adds_a_row }
import ./panel { Piece }
import ./plan { FlawlessPlan, Plan, better_of, is_same_job, kept_despite, on_sound_cloth }
import ./search { lay_out }
import ./slide { slide_past }

// The plan for the cloth as it came, beside the plan for the same cloth without its flaws.
pub type Comparison { pub readonly actual: Plan, pub readonly flawless: FlawlessPlan }
  // The flaws are the only difference, so the mill can't be charged for any other.
  claim @flawless.bolt.cloth == @actual.bolt.cloth
  claim @flawless.bolt.required == @actual.bolt.required
  // The flaws never give a better plan, so they never seem to save new cloth.
  claim not @actual.is_better_than(@flawless)
  claim @flawless.top_up.used() <= @actual.top_up.used()
  // If a sound bolt would have been enough, one spoiled panel costs no more than its own length.
  claim every at, cut in @flawless.bolt.cuts {
    if @flawless.top_up.cuts.is_empty() and spoil_only(@actual.bolt.flaws, @flawless.bolt, at) {
      @actual.top_up.used() <= cut.piece.shape.length
    }
  }
  // Otherwise that panel may have to wait for the pattern, after the others on the new cloth.
  claim one_spoiled_panel_adds_a_row(@actual, @flawless)
  // If a sound bolt would have been enough, then so is a replacement for the whole of it.
  claim if @flawless.top_up.cuts.is_empty() { @actual.top_up.used() <= @actual.bolt.cloth.length }

// Whether the flaws keep some of the panels' area off the bolt. That needn't take more new cloth.
pub fn Comparison.bolt_gives_less(self) -> Bool {
  @actual.bolt.unplaced_area() > @flawless.bolt.unplaced_area()
}

// The plans for a bolt before any flaw is pinned: the first search's, and the best that was found.
pub type SoundBolt { first: FlawlessPlan, best: FlawlessPlan }
  claim is_same_job(@best.bolt, @first.bolt)
  claim if not @first.needs_new_cloth() { @best == @first }

pub fn SoundBolt.new(cloth: Cloth, pieces: [Piece]) -> SoundBolt {
  claim result.best.bolt.cloth == cloth and result.best.bolt.required == pieces

  first = Plan(lay_out(cloth, [], pieces))
  SoundBolt { first, best: first.improved() }
}

// Plans the same job with these flaws, and sets that beside a plan without them.
pub fn SoundBolt.compared_with(self, flaws: [Flaw]) -> Comparison {
  claim is_same_job(result.actual.bolt, @best.bolt) and result.actual.bolt.flaws == flaws
  claim if flaws.is_empty() { result.actual.bolt.cuts == @best.bolt.cuts }
  claim if are_harmless(flaws, @best.bolt) { are_cut_alike(result) }

  // If everything fits at the first try, neither plan gets a second search. Improving just the
  // flawless one would charge the mill for the difference.
  first = fullest_plan(@first, flaws)
  compare(if first.needs_new_cloth() { @best } else { @first }, first)
}

spec fn are_cut_alike(plans: Comparison) -> Bool {
  plans.actual.bolt.cuts == plans.flawless.bolt.cuts
    and plans.actual.top_up.cuts == plans.flawless.top_up.cuts
}

// A first plan for the cloth as it came, which cuts as much area from the bolt as it can.
fn fullest_plan(flawless: FlawlessPlan, flaws: [Flaw]) -> Plan {
  claim is_same_job(result.bolt, flawless.bolt) and result.bolt.flaws == flaws
  claim if are_harmless(flaws, flawless.bolt) { result.top_up == flawless.top_up }

  if kept_despite(flawless, flaws) is some(unspoiled) { return unspoiled }

  // The search isn't exhaustive, and the mill shouldn't pay for its bad luck. So it has to beat the
  // flawless layout with its pieces slid past the flaws.
  searched = lay_out(flawless.bolt.cloth, flaws, flawless.bolt.required)
  slid = slide_past(flaws, flawless.bolt)
  Plan(if searched.is_fuller_than(slid) { searched } else { slid })
}

// Improves on the first plan for the flawed cloth, and makes the two plans fair to compare.
fn compare(flawless: FlawlessPlan, first: Plan) -> Comparison {
  require first.bolt.cloth == flawless.bolt.cloth and first.bolt.required == flawless.bolt.required
  claim is_same_job(result.actual.bolt, first.bolt) and result.actual.bolt.flaws == first.bolt.flaws
  claim one_spoiled_panel_adds_a_row(result.actual, flawless)

  // Flaws that miss every panel, or are minor and only in hems, change nothing.
  claim if are_harmless(first.bolt.flaws, flawless.bolt) {
    are_cut_alike(result) and result.actual.bolt.cuts == flawless.bolt.cuts
  }

  // Nor is there any difference if they lead the search to fit what it couldn't on sound cloth.
  claim if flawless.needs_new_cloth() and not first.needs_new_cloth() { are_cut_alike(result) }

  flaws = first.bolt.flaws
  if kept_despite(flawless, flaws) is some(actual) { return Comparison { actual, flawless } }

  var actual = first, fair = flawless
  if first.needs_new_cloth() {
    // The flawless plan may have been improved since the first plan was slid from it.
    slid = slide_past(flaws, flawless.bolt)
    if slid.is_fuller_than(first.bolt) { actual = better_of(first, Plan(slid)) }
  }

  actual = no_worse_than_mending(flawless, actual).improved()

  // With good luck the search can even beat the flawless plan. Its plan would suit sound cloth too,
  // and is then the fair one to compare with. That gets better each time, so the loop ends.
  while actual.is_better_than(fair) {
    invariant if fair.top_up.cuts.is_empty() { actual.top_up.used() <= actual.bolt.cloth.length }
    invariant one_spoiled_panel_adds_a_row(actual, fair)
    invariant if flawless.needs_new_cloth() and not first.needs_new_cloth() {
      not actual.needs_new_cloth()
        and (fair.needs_new_cloth() or fair.bolt.cuts == actual.bolt.cuts)
    }

    fair = on_sound_cloth(actual)
    actual = no_worse_than_mending(fair, actual)
  }

  proof the_first_row_starts_at_zero(actual, fair)
  Comparison { actual, flawless: fair }
}

proof fn the_first_row_starts_at_zero(actual: Plan, flawless: Plan) {
  require one_spoiled_panel_adds_a_row(actual, flawless)
  claim every at, cut in flawless.bolt.cuts {
    if flawless.top_up.cuts.is_empty() and spoil_only(actual.bolt.flaws, flawless.bolt, at) {
      actual.top_up.used() <= cut.piece.shape.length
    }
  }
}
