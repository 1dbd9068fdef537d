// A whole cutting plan: what comes off this bolt, and the new cloth that the rest would need.
import ./cloth { Cloth, Repeat }
import ./flaw { Flaw }
import ./layout { Layout, times }
import ./panel { Piece }
import ./room { fill_gaps, is_full, missing_area }
import ./search { share_out }
import ./top_up { is_same_weave, lacks_only, top_up_for, top_up_like }

// `top_up` has the pieces that are missing from the bolt, on new cloth.
pub type Plan { pub readonly bolt: Layout, pub readonly top_up: Layout }
  claim @top_up.required == @bolt.missing
  // No piece is called missing, or has cloth bought for it, while the bolt has room for it.
  claim is_full(@bolt)
  // The new cloth is sound, has the bolt's width and pattern, and begins where panels start.
  claim @top_up.flaws.is_empty()
  claim @top_up.cloth.width == @bolt.cloth.width and @top_up.cloth.across == @bolt.cloth.across
  claim @top_up.cloth.along == Repeat { step: @bolt.cloth.along.step, first: 0 }
  // The letter says that the cloth is too narrow for any piece that it leaves out.
  claim every piece in @top_up.missing { not @bolt.cloth.is_wide_enough_for(piece.shape.width) }

pub fn Plan.new(bolt: Layout) -> Plan {
  proved require is_full(bolt)
  claim identical(result.bolt, bolt)

  Plan { bolt, top_up: top_up_for(bolt) }
}

// Lays out the new cloth as the model is laid out, in place of searching.
pub fn topped_up_like(model: Layout, bolt: Layout) -> Plan {
  proved require is_full(bolt) and is_same_weave(model.cloth, bolt.cloth)
  claim identical(result.bolt, bolt)

  Plan { bolt, top_up: top_up_like(model, bolt) }
}

// Each piece that's narrow enough is cut once, from the bolt or the new cloth, and the others are
// just the ones that are left out.
pub proof fn only_wide_pieces_are_left_out(plan: Plan, piece: Piece) {
  spec wanted = times(piece, plan.bolt.required)
  spec cut_pieces = plan.bolt.cuts.map(cut => cut.piece) + plan.top_up.cuts.map(cut => cut.piece)
  spec times_cut = times(piece, cut_pieces)
  spec left_out = times(piece, plan.top_up.missing)
  claim if plan.bolt.cloth.across.first_start() + piece.shape.width <= plan.bolt.cloth.width {
    times_cut == wanted and left_out == 0
  } else {
    times_cut == 0 and left_out == wanted
  }
}

pub fn Plan.needs_new_cloth(self) -> Bool { not @top_up.cuts.is_empty() }

// The better plan needs less new cloth. Among equals it cuts more area from the bolt, and then uses
// less of the bolt.
pub fn Plan.is_better_than(self, other: Plan) -> Bool {
  claim result
    == if @top_up.used() != other.top_up.used() {
      @top_up.used() < other.top_up.used()
    } else if missing_area(@bolt) != missing_area(other.bolt) {
      missing_area(@bolt) < missing_area(other.bolt)
    } else {
      @bolt.used() < other.bolt.used()
    }

  (new_cloth, other_new_cloth) = (@top_up.used(), other.top_up.used())
  new_cloth < other_new_cloth or (new_cloth == other_new_cloth and @bolt.is_fuller_than(other.bolt))
}

pub fn better_of(plan: Plan, rival: Plan) -> Plan {
  if rival.is_better_than(plan) { rival } else { plan }
}

// Looks for a better plan, which may leave other pieces missing.
pub fn Plan.improved(self) -> Plan {
  claim is_same_job(result.bolt, @bolt) and result.bolt.flaws == @bolt.flaws
  claim not @is_better_than(result)
  claim if not @needs_new_cloth() { identical(result, self) }

  if not @needs_new_cloth() { return self }
  at_most = Cloth { ..@top_up.cloth, length: @top_up.used() }
  (bolt, top_up) = share_out(@bolt.cloth, @bolt.flaws, @bolt.required, at_most) else return self
  better_of(self, with_gaps_filled(bolt, top_up))
}

pub spec fn is_same_job(a: Layout, b: Layout) -> Bool {
  a.cloth == b.cloth and a.required == b.required
}

pub type FlawlessPlan = Plan where it.bolt.flaws.is_empty()

// Returns the same plan on flawed cloth, or none if the flaws spoil a cut.
pub fn kept_despite(flawless: FlawlessPlan, flaws: [Flaw]) -> Plan? {
  Plan { bolt: try flawless.bolt.same_cuts_despite(flaws), top_up: flawless.top_up }
}

// Keeps the plan's cuts, and adds any missing piece that only the flaws kept out.
pub fn on_sound_cloth(plan: Plan) -> FlawlessPlan {
  claim is_same_job(result.bolt, plan.bolt)
  claim not plan.is_better_than(result)
  claim if not plan.needs_new_cloth() {
    result.bolt.cuts == plan.bolt.cuts and not result.needs_new_cloth()
  }

  sound = plan.bolt.without_flaws()
  with_gaps_filled(sound, plan.top_up)
}

// Moves any piece that has room on the bolt there from the new cloth, where the rest may close up.
fn with_gaps_filled(layout: Layout, top_up: Layout) -> Plan {
  proved require is_same_weave(top_up.cloth, layout.cloth)
  claim is_same_job(result.bolt, layout) and result.bolt.flaws == layout.flaws
  claim identical(result.bolt, layout) or missing_area(result.bolt) < missing_area(layout)
  claim if is_full(layout) { identical(result.bolt, layout) }
  claim if lacks_only(top_up, layout, none) { result.top_up.used() <= top_up.used() }

  var bolt = layout
  fill_gaps(edit bolt)
  as_they_lie = topped_up_like(top_up, bolt)
  if bolt.missing == top_up.required { as_they_lie } else { better_of(Plan(bolt), as_they_lie) }
}
