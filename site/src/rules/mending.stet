// Mends the flawless plan by moving just the pieces that the flaws spoil. That limits how much new
// cloth the flaws can be said to cost.
import ./flaw { Flaw }
import ./layout { Layout, spoil_only, times }
import ./panel { Piece }
import ./plan { Plan, better_of, is_same_job, topped_up_like }
import ./room { fill_gaps }
import ./top_up { lacks_only, next_row }

pub spec fn one_spoiled_panel_adds_a_row(actual: Plan, flawless: Plan) -> Bool {
  every at, cut in flawless.bolt.cuts {
    if spoil_only(actual.bolt.flaws, flawless.bolt, at) {
      actual.top_up.used() <= next_row(flawless.top_up) + cut.piece.shape.length
    }
  }
}

// With bad luck the search needs more new cloth than a cutter who kept to the flawless plan would.
pub fn no_worse_than_mending(flawless: Plan, take plan: Plan) -> Plan {
  proved require is_same_job(plan.bolt, flawless.bolt)
  claim is_same_job(result.bolt, plan.bolt) and result.bolt.flaws == plan.bolt.flaws
  claim result.top_up.used() <= plan.top_up.used()
  claim if not plan.needs_new_cloth() { identical(result, plan) }
  claim one_spoiled_panel_adds_a_row(result, flawless)
  claim flawless.needs_new_cloth() or result.top_up.used() <= plan.bolt.cloth.length

  if not plan.needs_new_cloth() { return plan }

  var best = plan
  if mended(flawless, best.bolt.flaws) is some(rival) and rival.is_better_than(best) {
    best = better_of(rival, Plan(rival.bolt))
  }

  // The cutter could also lay the missing pieces on the new cloth just as they lay on a sound bolt.
  if not flawless.needs_new_cloth() and best.top_up.used() > best.bolt.cloth.length {
    proof a_bolt_that_is_enough_lacks_nothing(flawless, best.bolt)
    return topped_up_like(flawless.bolt, best.bolt)
  }

  best
}

// Each piece that's moved is fitted in on its own, which is too slow for many.
pub const max_pieces_moved = 50

// Leaves the unspoiled pieces where they lie, and finds room for the others. Returns none if there
// are too many of those.
fn mended(flawless: Plan, flaws: [Flaw]) -> Plan? {
  claim if result is some(plan) {
    is_same_job(plan.bolt, flawless.bolt) and plan.bolt.flaws == flaws
  }

  claim every at, cut in flawless.bolt.cuts {
    if spoil_only(flaws, flawless.bolt, at) {
      result is some(plan)
        and plan.top_up.used() <= next_row(flawless.top_up) + cut.piece.shape.length
    }
  }

  var bolt = flawless.bolt.unspoiled_by(flaws)
  if bolt.missing.size - flawless.bolt.missing.size > max_pieces_moved { return none }
  fill_gaps(edit bolt)
  prove every at, cut in flawless.bolt.cuts {
    if spoil_only(flaws, flawless.bolt, at) { lacks_only(flawless.top_up, bolt, cut.piece) }
  }

  topped_up_like(flawless.top_up, bolt)
}

proof fn a_bolt_that_is_enough_lacks_nothing(model: Plan, bolt: Layout) {
  require is_same_job(model.bolt, bolt) and model.top_up.cuts.is_empty()
  claim lacks_only(model.bolt, bolt, none)

  prove every piece: Piece { times(piece, bolt.missing) <= times(piece, bolt.required) }
}
