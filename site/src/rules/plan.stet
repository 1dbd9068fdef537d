// A whole cutting plan: what comes off this bolt, and the new cloth that the rest would need.
import ./cloth { Cloth, Repeat }
import ./flaw { Flaw }
import ./layout { Layout, are_harmless, spoil_only }
import ./panel { Piece }
import ./room { ample_cloth_has_room, ample_length, fill_gaps, is_full, missing_area }
import ./search { lay_out }
import ./slide { slide_past }

// `top_up` has the pieces that are missing from the bolt, on new cloth.
pub type Plan { pub readonly bolt: Layout, pub readonly top_up: Layout }
  claim @top_up.required == @bolt.missing
  // No piece is called missing, or has cloth bought for it, while the bolt has room for it.
  claim is_full(@bolt)
  // The new cloth is sound, has the bolt's width and pattern, and begins where panels start.
  claim @top_up.flaws.is_empty()
  claim @top_up.cloth.width == @bolt.cloth.width and @top_up.cloth.across == @bolt.cloth.across
  claim @top_up.cloth.along == Repeat { step: @bolt.cloth.along.step, first: 0 }
  // The letter says that the cloth is too narrow for any piece that it leaves out.
  claim every piece in @top_up.missing { not @bolt.cloth.is_wide_enough_for(piece.shape.width) }

pub fn Plan.new(bolt: Layout) -> Plan {
  proved require is_full(bolt)
  claim identical(result.bolt, bolt)

  top_up = lay_out(new_cloth_for(bolt), [], bolt.missing)
  prove every piece in top_up.missing { not bolt.cloth.is_wide_enough_for(piece.shape.width) } by {
    ample_cloth_has_room(top_up, piece.shape)
  }

  Plan { bolt, top_up }
}

// This can't run out, however badly the pieces are laid. Only the part that's used is paid for.
fn new_cloth_for(bolt: Layout) -> Cloth {
  along = Repeat { step: bolt.cloth.along.step }
  Cloth { ..bolt.cloth, length: bolt.missing.size * ample_length, along }
}

// Each piece that's narrow enough is cut once, from the bolt or the new cloth, and the others are
// just the ones that are left out.
pub proof fn only_wide_pieces_are_left_out(plan: Plan, piece: Piece) {
  spec wanted = times(piece, plan.bolt.required)
  spec cut_pieces = plan.bolt.cuts.map(cut => cut.piece) + plan.top_up.cuts.map(cut => cut.piece)
  spec times_cut = times(piece, cut_pieces)
  spec left_out = times(piece, plan.top_up.missing)
  claim if plan.bolt.cloth.across.first_start() + piece.shape.width <= plan.bolt.cloth.width {
    times_cut == wanted and left_out == 0
  } else {
    times_cut == 0 and left_out == wanted
  }
}

spec fn times(piece: Piece, pieces: [Piece]) -> Int { pieces.count(other => other == piece) }

// The length of the bolt and the new cloth, laid end to end.
pub fn Plan.span(self) -> Int { @bolt.cloth.length + @top_up.used() }

pub type FlawlessPlan = Plan where it.bolt.flaws.is_empty()

// The plan for the cloth as it came, beside the plan for the same cloth without its flaws.
pub type Comparison { pub readonly actual: Plan, pub readonly flawless: FlawlessPlan }
  // The flaws are the only difference, so the mill can't be charged for any other.
  claim @flawless.bolt.cloth == @actual.bolt.cloth
  claim @flawless.bolt.required == @actual.bolt.required
  // The flawless plan places more, or as much in no more of the bolt. It may still need more new
  // cloth, or more in all, since plans aren't ranked by those.
  claim missing_area(@flawless.bolt) <= missing_area(@actual.bolt)
  claim if missing_area(@flawless.bolt) == missing_area(@actual.bolt) {
    @flawless.bolt.used() <= @actual.bolt.used()
  }
  // The flaws never seem to save new cloth.
  claim @flawless.top_up.used() <= @actual.top_up.used()
  // If a sound bolt would have been enough, one spoiled panel costs no more than its own length.
  claim every at, cut in @flawless.bolt.cuts {
    if @flawless.top_up.cuts.is_empty() and spoil_only(@actual.bolt.flaws, @flawless.bolt, at) {
      @actual.top_up.used() <= cut.piece.shape.length
    }
  }
  // If a sound bolt would have been enough, then so is a replacement for the whole of it.
  claim if @flawless.top_up.cuts.is_empty() { @actual.top_up.used() <= @actual.bolt.cloth.length }

// Whether the flaws keep some of the panels' area off the bolt. That needn't take more new cloth.
pub fn Comparison.bolt_gives_less(self) -> Bool { cost(@actual.bolt).0 > cost(@flawless.bolt).0 }

pub fn compare(flawless: FlawlessPlan, flaws: [Flaw]) -> Comparison {
  claim result.actual.bolt.flaws == flaws
  claim result.actual.bolt.cloth == flawless.bolt.cloth
  claim result.actual.bolt.required == flawless.bolt.required

  // Flaws that miss every panel, or are minor and only in hems, change nothing.
  claim if are_harmless(flaws, flawless.bolt) {
    result.actual.bolt.cuts == result.flawless.bolt.cuts
      and result.actual.top_up.cuts == result.flawless.top_up.cuts
  }

  if with_flaws(flawless, flaws) is some(actual) { return Comparison { actual, flawless } }

  // The search isn't exhaustive, and the mill shouldn't pay for its bad luck. So it has to beat the
  // flawless layout with its pieces slid past the flaws.
  searched = lay_out(flawless.bolt.cloth, flaws, flawless.bolt.required)
  slid = slide_past(flaws, flawless.bolt)
  actual = Plan(if cost(searched) < cost(slid) { searched } else { slid })

  // With good luck it can even beat the flawless layout. Its plan would suit sound cloth too, and
  // is then the fair one to compare with.
  fair = if cost(actual.bolt) < cost(flawless.bolt) { without_flaws(actual) } else { flawless }

  // With bad luck it needs more new cloth for some of the pieces than the bolt had for them all.
  if fair.top_up.cuts.is_empty() and actual.top_up.used() > actual.bolt.cloth.length {
    return Comparison { actual: topped_up_like(fair, actual), flawless: fair }
  }

  Comparison { actual, flawless: fair }
}

// Lays a plan's missing pieces on the new cloth just as they lie on the model's bolt.
fn topped_up_like(model: Plan, plan: Plan) -> Plan {
  proved require model.bolt.cloth == plan.bolt.cloth and model.bolt.required == plan.bolt.required
  proved require model.top_up.cuts.is_empty()
  claim identical(result.bolt, plan.bolt)
  claim result.top_up.used() <= plan.bolt.cloth.length

  (bolt, cuts, lead) = (plan.bolt, model.bolt.cuts, plan.bolt.cloth.along.first_start())
  prove every piece: Piece { times(piece, bolt.missing) <= times(piece, bolt.required) }

  var top_up = Layout(Cloth { ..new_cloth_for(bolt), length: bolt.cloth.length }, [], bolt.missing)
  for at, cut in cuts {
    // The places still to come are free, so each of them takes a piece if one is waiting.
    invariant every placed in top_up.cuts {
      every later in cuts[at..] {
        not placed.area.overlaps(later.piece.shape.at(later.area.along - lead, later.area.across))
      }
    }

    invariant every piece: Piece {
      times(piece, top_up.missing)
        <= times(piece, cuts[at..].map(it => it.piece)) + times(piece, model.bolt.missing)
    }

    // A piece that isn't missing is refused.
    _ = top_up.place(cut.piece, cut.area.along - lead, cut.area.across)
  }

  Plan { bolt, top_up }
}

// Returns the same plan on flawed cloth, or none if the flaws spoil a cut.
fn with_flaws(flawless: FlawlessPlan, flaws: [Flaw]) -> Plan? {
  Plan { bolt: try flawless.bolt.with_flaws(flaws), top_up: flawless.top_up }
}

// Keeps the plan's cuts, and adds any missing piece that only the flaws kept out.
fn without_flaws(plan: Plan) -> FlawlessPlan {
  claim result.bolt.cloth == plan.bolt.cloth and result.bolt.required == plan.bolt.required
  claim missing_area(result.bolt) < missing_area(plan.bolt)
    or (result.bolt.cuts == plan.bolt.cuts and result.bolt.missing == plan.bolt.missing)

  var bolt = plan.bolt.without_flaws()
  fill_gaps(edit bolt)
  if bolt.missing == plan.bolt.missing { Plan { bolt, top_up: plan.top_up } } else { Plan(bolt) }
}

// Layouts are ranked as the search ranks its drafts.
fn cost(layout: Layout) -> (Int, Int) {
  (layout.missing.sum(piece => piece.shape.length * piece.shape.width), layout.used())
}
