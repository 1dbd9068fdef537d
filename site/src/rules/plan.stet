// A whole cutting plan: what comes off this bolt, and the new cloth that the rest would need.
import ./cloth { Cloth, Repeat }
import ./flaw { Flaw }
import ./layout { Layout, are_harmless, spoil_only, times }
import ./panel { Piece }
import ./room {
  ample_cloth_has_room, ample_length, fill_gaps, is_full, missing_area, one_piece_adds_a_row,
}
import ./search { is_slow_to_search, lay_out, share_out }
import ./slide { slide_past }

// `top_up` has the pieces that are missing from the bolt, on new cloth.
pub type Plan { pub readonly bolt: Layout, pub readonly top_up: Layout }
  claim @top_up.required == @bolt.missing
  // No piece is called missing, or has cloth bought for it, while the bolt has room for it.
  claim is_full(@bolt)
  // The new cloth is sound, has the bolt's width and pattern, and begins where panels start.
  claim @top_up.flaws.is_empty()
  claim @top_up.cloth.width == @bolt.cloth.width and @top_up.cloth.across == @bolt.cloth.across
  claim @top_up.cloth.along == Repeat { step: @bolt.cloth.along.step, first: 0 }
  // The letter says that the cloth is too narrow for any piece that it leaves out.
  claim every piece in @top_up.missing { not @bolt.cloth.is_wide_enough_for(piece.shape.width) }

pub fn Plan.new(bolt: Layout) -> Plan {
  proved require is_full(bolt)
  claim identical(result.bolt, bolt)

  top_up = lay_out(new_cloth_for(bolt), [], bolt.missing)
  prove every piece in top_up.missing { not bolt.cloth.is_wide_enough_for(piece.shape.width) } by {
    ample_cloth_has_room(top_up, piece.shape)
  }

  Plan { bolt, top_up }
}

// This can't run out, however badly the pieces are laid. Only the part that's used is paid for.
fn new_cloth_for(bolt: Layout) -> Cloth {
  along = Repeat { step: bolt.cloth.along.step }
  Cloth { ..bolt.cloth, length: bolt.missing.size * ample_length, along }
}

// Each piece that's narrow enough is cut once, from the bolt or the new cloth, and the others are
// just the ones that are left out.
pub proof fn only_wide_pieces_are_left_out(plan: Plan, piece: Piece) {
  spec wanted = times(piece, plan.bolt.required)
  spec cut_pieces = plan.bolt.cuts.map(cut => cut.piece) + plan.top_up.cuts.map(cut => cut.piece)
  spec times_cut = times(piece, cut_pieces)
  spec left_out = times(piece, plan.top_up.missing)
  claim if plan.bolt.cloth.across.first_start() + piece.shape.width <= plan.bolt.cloth.width {
    times_cut == wanted and left_out == 0
  } else {
    times_cut == 0 and left_out == wanted
  }
}

pub fn Plan.needs_new_cloth(self) -> Bool { not @top_up.cuts.is_empty() }

// The better plan needs less new cloth. Among equals it cuts more area from the bolt, and then uses
// less of the bolt.
fn Plan.is_better_than(self, other: Plan) -> Bool {
  claim result
    == if @top_up.used() != other.top_up.used() {
      @top_up.used() < other.top_up.used()
    } else if missing_area(@bolt) != missing_area(other.bolt) {
      missing_area(@bolt) < missing_area(other.bolt)
    } else {
      @bolt.used() < other.bolt.used()
    }

  (new_cloth, other_new_cloth) = (@top_up.used(), other.top_up.used())
  new_cloth < other_new_cloth or (new_cloth == other_new_cloth and @bolt.is_fuller_than(other.bolt))
}

fn better_of(plan: Plan, rival: Plan) -> Plan {
  if rival.is_better_than(plan) { rival } else { plan }
}

// Looks for a better plan, which may leave other pieces missing.
pub fn Plan.improved(self) -> Plan {
  claim is_same_job(result.bolt, @bolt) and result.bolt.flaws == @bolt.flaws
  claim not @is_better_than(result)
  claim if not @needs_new_cloth() { identical(result, self) }

  if not @needs_new_cloth() { return self }
  at_most = Cloth { ..@top_up.cloth, length: @top_up.used() }
  (bolt, top_up) = share_out(@bolt.cloth, @bolt.flaws, @bolt.required, at_most) else return self
  better_of(self, with_gaps_filled(bolt, top_up))
}

spec fn is_same_job(a: Layout, b: Layout) -> Bool {
  a.cloth == b.cloth and a.required == b.required
}

pub type FlawlessPlan = Plan where it.bolt.flaws.is_empty()

// The plan for the cloth as it came, beside the plan for the same cloth without its flaws.
pub type Comparison { pub readonly actual: Plan, pub readonly flawless: FlawlessPlan }
  // The flaws are the only difference, so the mill can't be charged for any other.
  claim @flawless.bolt.cloth == @actual.bolt.cloth
  claim @flawless.bolt.required == @actual.bolt.required
  // The flaws never give a better plan, so they never seem to save new cloth.
  claim not @actual.is_better_than(@flawless)
  claim @flawless.top_up.used() <= @actual.top_up.used()
  // If a sound bolt would have been enough, one spoiled panel costs no more than its own length.
  claim every at, cut in @flawless.bolt.cuts {
    if @flawless.top_up.cuts.is_empty() and spoil_only(@actual.bolt.flaws, @flawless.bolt, at) {
      @actual.top_up.used() <= cut.piece.shape.length
    }
  }
  // Otherwise that panel may have to wait for the pattern, after the others on the new cloth.
  claim one_spoiled_panel_adds_a_row(@actual, @flawless)
  // If a sound bolt would have been enough, then so is a replacement for the whole of it.
  claim if @flawless.top_up.cuts.is_empty() { @actual.top_up.used() <= @actual.bolt.cloth.length }

spec fn one_spoiled_panel_adds_a_row(actual: Plan, flawless: Plan) -> Bool {
  every at, cut in flawless.bolt.cuts {
    if spoil_only(actual.bolt.flaws, flawless.bolt, at) {
      actual.top_up.used() <= next_row(flawless.top_up) + cut.piece.shape.length
    }
  }
}

// Where the pattern first lets a panel start, after all those that are placed.
spec fn next_row(layout: Layout) -> Int {
  if layout.cuts.is_empty() {
    layout.cloth.along.first_start()
  } else {
    layout.cloth.along.next_start(layout.used())
  }
}

// Whether the flaws keep some of the panels' area off the bolt. That needn't take more new cloth.
pub fn Comparison.bolt_gives_less(self) -> Bool {
  @actual.bolt.unplaced_area() > @flawless.bolt.unplaced_area()
}

// The plans for a bolt before any flaw is pinned: the first search's, and the best that was found.
pub type SoundBolt { first: FlawlessPlan, best: FlawlessPlan }
  claim is_same_job(@best.bolt, @first.bolt)
  claim if not @first.needs_new_cloth() { @best == @first }

pub fn SoundBolt.new(cloth: Cloth, pieces: [Piece]) -> SoundBolt {
  claim result.best.bolt.cloth == cloth and result.best.bolt.required == pieces

  first = Plan(lay_out(cloth, [], pieces))
  SoundBolt { first, best: first.improved() }
}

// Plans the same job with these flaws, and sets that beside a plan without them.
pub fn SoundBolt.compared_with(self, flaws: [Flaw]) -> Comparison {
  claim is_same_job(result.actual.bolt, @best.bolt) and result.actual.bolt.flaws == flaws
  claim if flaws.is_empty() { result.actual.bolt.cuts == @best.bolt.cuts }
  claim if are_harmless(flaws, @best.bolt) { are_cut_alike(result) }

  // If everything fits at the first try, neither plan gets a second search. Improving just the
  // flawless one would charge the mill for the difference.
  first = fullest_plan(@first, flaws)
  compare(if first.needs_new_cloth() { @best } else { @first }, first)
}

spec fn are_cut_alike(plans: Comparison) -> Bool {
  plans.actual.bolt.cuts == plans.flawless.bolt.cuts
    and plans.actual.top_up.cuts == plans.flawless.top_up.cuts
}

// A first plan for the cloth as it came, which cuts as much area from the bolt as it can.
fn fullest_plan(flawless: FlawlessPlan, flaws: [Flaw]) -> Plan {
  claim is_same_job(result.bolt, flawless.bolt) and result.bolt.flaws == flaws
  claim if are_harmless(flaws, flawless.bolt) { result.top_up == flawless.top_up }

  if kept_despite(flawless, flaws) is some(unspoiled) { return unspoiled }

  // The search isn't exhaustive, and the mill shouldn't pay for its bad luck. So it has to beat the
  // flawless layout with its pieces slid past the flaws.
  searched = lay_out(flawless.bolt.cloth, flaws, flawless.bolt.required)
  slid = slide_past(flaws, flawless.bolt)
  Plan(if searched.is_fuller_than(slid) { searched } else { slid })
}

// Improves on the first plan for the flawed cloth, and makes the two plans fair to compare.
fn compare(flawless: FlawlessPlan, first: Plan) -> Comparison {
  require first.bolt.cloth == flawless.bolt.cloth and first.bolt.required == flawless.bolt.required
  claim is_same_job(result.actual.bolt, first.bolt) and result.actual.bolt.flaws == first.bolt.flaws
  claim one_spoiled_panel_adds_a_row(result.actual, flawless)

  // Flaws that miss every panel, or are minor and only in hems, change nothing.
  claim if are_harmless(first.bolt.flaws, flawless.bolt) {
    are_cut_alike(result) and result.actual.bolt.cuts == flawless.bolt.cuts
  }

  // Nor is there any difference if they lead the search to fit what it couldn't on sound cloth.
  claim if flawless.needs_new_cloth() and not first.needs_new_cloth() { are_cut_alike(result) }

  flaws = first.bolt.flaws
  if kept_despite(flawless, flaws) is some(actual) { return Comparison { actual, flawless } }

  var actual = first, fair = flawless
  if first.needs_new_cloth() {
    // The flawless plan may have been improved since the first plan was slid from it.
    slid = slide_past(flaws, flawless.bolt)
    if slid.is_fuller_than(first.bolt) { actual = better_of(first, Plan(slid)) }
  }

  actual = no_worse_than_mending(flawless, actual).improved()

  // With good luck the search can even beat the flawless plan. Its plan would suit sound cloth too,
  // and is then the fair one to compare with. That gets better each time, so the loop ends.
  while actual.is_better_than(fair) {
    invariant if fair.top_up.cuts.is_empty() { actual.top_up.used() <= actual.bolt.cloth.length }
    invariant one_spoiled_panel_adds_a_row(actual, fair)
    invariant if flawless.needs_new_cloth() and not first.needs_new_cloth() {
      not actual.needs_new_cloth()
        and (fair.needs_new_cloth() or fair.bolt.cuts == actual.bolt.cuts)
    }

    fair = on_sound_cloth(actual)
    actual = no_worse_than_mending(fair, actual)
  }

  proof the_first_row_starts_at_zero(actual, fair)
  Comparison { actual, flawless: fair }
}

proof fn the_first_row_starts_at_zero(actual: Plan, flawless: Plan) {
  require one_spoiled_panel_adds_a_row(actual, flawless)
  claim every at, cut in flawless.bolt.cuts {
    if flawless.top_up.cuts.is_empty() and spoil_only(actual.bolt.flaws, flawless.bolt, at) {
      actual.top_up.used() <= cut.piece.shape.length
    }
  }
}

// With bad luck the search needs more new cloth than a cutter who kept to the flawless plan would.
fn no_worse_than_mending(flawless: Plan, take plan: Plan) -> Plan {
  proved require is_same_job(plan.bolt, flawless.bolt)
  claim is_same_job(result.bolt, plan.bolt) and result.bolt.flaws == plan.bolt.flaws
  claim result.top_up.used() <= plan.top_up.used()
  claim if not plan.needs_new_cloth() { identical(result, plan) }
  claim one_spoiled_panel_adds_a_row(result, flawless)
  claim flawless.needs_new_cloth() or result.top_up.used() <= plan.bolt.cloth.length

  if not plan.needs_new_cloth() { return plan }

  var best = plan
  if mended(flawless, best.bolt.flaws) is some(rival) and rival.is_better_than(best) {
    best = better_of(rival, Plan(rival.bolt))
  }

  // The cutter could also lay the missing pieces on the new cloth just as they lay on a sound bolt.
  if not flawless.needs_new_cloth() and best.top_up.used() > best.bolt.cloth.length {
    proof a_bolt_that_is_enough_lacks_nothing(flawless, best.bolt)
    return topped_up_like(flawless.bolt, best.bolt)
  }

  best
}

// Each piece that's moved is fitted in on its own, which is too slow for many.
const max_pieces_moved = 50

// Leaves the unspoiled pieces where they lie, and finds room for the others. Returns none if there
// are too many of those.
fn mended(flawless: Plan, flaws: [Flaw]) -> Plan? {
  claim if result is some(plan) {
    is_same_job(plan.bolt, flawless.bolt) and plan.bolt.flaws == flaws
  }

  claim every at, cut in flawless.bolt.cuts {
    if spoil_only(flaws, flawless.bolt, at) {
      result is some(plan)
        and plan.top_up.used() <= next_row(flawless.top_up) + cut.piece.shape.length
    }
  }

  var bolt = flawless.bolt.unspoiled_by(flaws)
  if bolt.missing.size - flawless.bolt.missing.size > max_pieces_moved { return none }
  fill_gaps(edit bolt)
  prove every at, cut in flawless.bolt.cuts {
    if spoil_only(flaws, flawless.bolt, at) { lacks_only(flawless.top_up, bolt, cut.piece) }
  }

  topped_up_like(flawless.top_up, bolt)
}

// Plans some of the job's pieces again, around other flaws. A fresh search has to beat keeping to
// either of these plans, so that a cutter who has followed one of them loses nothing by it.
pub fn Comparison.replanned(self, flaws: [Flaw], pieces: [Piece]) -> Plan {
  claim result.bolt.cloth == @actual.bolt.cloth
  claim result.bolt.flaws == flaws and result.bolt.required == pieces

  var like_actual = laid_like(@actual.bolt, flaws, pieces)
  fill_gaps(edit like_actual)
  var best = topped_up_like(@actual.top_up, like_actual)

  if @flawless.bolt.cuts != @actual.bolt.cuts {
    var like_flawless = laid_like(@flawless.bolt, flaws, pieces)
    missing_anyway = Set.of(@flawless.bolt.missing)
    if like_flawless.missing.count(piece => not missing_anyway.has(piece)) <= max_pieces_moved {
      fill_gaps(edit like_flawless)
      best = better_of(best, topped_up_like(@flawless.top_up, like_flawless))
    }
  }

  cloth = @actual.bolt.cloth
  if is_slow_to_search(cloth, pieces) { return best }
  better_of(best, Plan(lay_out(cloth, flaws, pieces))).improved()
}

// Gives each of the model's places that's still good to its own piece, or else to one of that
// shape.
fn laid_like(model: Layout, flaws: [Flaw], pieces: [Piece]) -> Layout {
  claim result.cloth == model.cloth and result.flaws == flaws and result.required == pieces

  var bolt = Layout(model.cloth, flaws, pieces)
  for cut in model.cuts {
    piece = if bolt.missing.has(cut.piece) {
      cut.piece
    } else {
      bolt.missing.first_where(other => other.shape == cut.piece.shape) else continue
    }

    _ = bolt.place(piece, cut.area.along, cut.area.across)
  }

  bolt
}

// Lays the bolt's missing pieces on new cloth just as they lie on the model. Any that the model
// lacks go wherever there's room.
fn topped_up_like(model: Layout, bolt: Layout) -> Plan {
  proved require is_full(bolt) and is_same_weave(model.cloth, bolt.cloth)
  claim identical(result.bolt, bolt)
  claim if lacks_only(model, bolt, none) { result.top_up.used() <= model.used() }
  claim every extra: Piece {
    if model.cloth.along.first == 0 and lacks_only(model, bolt, extra) {
      result.top_up.used() <= next_row(model) + extra.shape.length
    }
  }

  (ample, lead) = (new_cloth_for(bolt), model.cloth.along.first_start())
  var top_up = Layout(Cloth { ..ample, length: ample.length + model.used() }, [], bolt.missing)
  for at, cut in model.cuts {
    // The places still to come are free, so each of them takes a piece if one is waiting.
    invariant every placed in top_up.cuts {
      every later in model.cuts[at..] {
        not placed.area.overlaps(later.piece.shape.at(later.area.along - lead, later.area.across))
      }
    }

    invariant every piece: Piece {
      times(piece, top_up.missing)
        <= max(times(piece, bolt.missing) - times(piece, model.cuts[..at].map(it => it.piece)), 0)
    }

    invariant every placed in top_up.cuts { placed.area.end() <= model.used() }

    // A piece that isn't missing is refused.
    _ = top_up.place(cut.piece, cut.area.along - lead, cut.area.across)
  }

  spec copied = top_up
  fill_gaps(edit top_up)
  prove every piece in top_up.missing { not bolt.cloth.is_wide_enough_for(piece.shape.width) } by {
    ample_cloth_has_room(top_up, piece.shape)
  }

  prove copied.used() <= model.used()
  prove if lacks_only(model, bolt, none) { is_full(copied) }
  prove every extra: Piece {
    if model.cloth.along.first == 0 and lacks_only(model, bolt, extra) {
      top_up.used() <= next_row(model) + extra.shape.length
    }
  } by {
    one_piece_adds_a_row(copied, top_up, extra, next_row(model))
  }

  Plan { bolt, top_up }
}

spec fn is_same_weave(a: Cloth, b: Cloth) -> Bool {
  a.width == b.width and a.across == b.across and a.along.step == b.along.step
}

// The model places each of the bolt's missing pieces that's narrow enough, except perhaps this one.
spec fn lacks_only(model: Layout, bolt: Layout, extra: Piece?) -> Bool {
  every piece: Piece {
    if bolt.cloth.is_wide_enough_for(piece.shape.width) {
      times(piece, bolt.missing)
        <= times(piece, model.cuts.map(it => it.piece)) + if piece == extra { 1 } else { 0 }
    }
  }
}

proof fn a_bolt_that_is_enough_lacks_nothing(model: Plan, bolt: Layout) {
  require is_same_job(model.bolt, bolt) and model.top_up.cuts.is_empty()
  claim lacks_only(model.bolt, bolt, none)

  prove every piece: Piece { times(piece, bolt.missing) <= times(piece, bolt.required) }
}

// Returns the same plan on flawed cloth, or none if the flaws spoil a cut.
fn kept_despite(flawless: FlawlessPlan, flaws: [Flaw]) -> Plan? {
  Plan { bolt: try flawless.bolt.same_cuts_despite(flaws), top_up: flawless.top_up }
}

// Keeps the plan's cuts, and adds any missing piece that only the flaws kept out.
fn on_sound_cloth(plan: Plan) -> FlawlessPlan {
  claim is_same_job(result.bolt, plan.bolt)
  claim not plan.is_better_than(result)
  claim if not plan.needs_new_cloth() {
    result.bolt.cuts == plan.bolt.cuts and not result.needs_new_cloth()
  }

  sound = plan.bolt.without_flaws()
  prove if not plan.needs_new_cloth() {
    every piece in sound.missing { not sound.cloth.is_wide_enough_for(piece.shape.width) }
  }

  prove if not plan.needs_new_cloth() { is_full(sound) }
  with_gaps_filled(sound, plan.top_up)
}

// Moves any piece that has room on the bolt there from the new cloth, where the rest may close up.
fn with_gaps_filled(layout: Layout, top_up: Layout) -> Plan {
  proved require is_same_weave(top_up.cloth, layout.cloth)
  claim is_same_job(result.bolt, layout) and result.bolt.flaws == layout.flaws
  claim identical(result.bolt, layout) or missing_area(result.bolt) < missing_area(layout)
  claim if is_full(layout) { identical(result.bolt, layout) }
  claim if lacks_only(top_up, layout, none) { result.top_up.used() <= top_up.used() }

  var bolt = layout
  fill_gaps(edit bolt)
  as_they_lie = topped_up_like(top_up, bolt)
  if bolt.missing == top_up.required { as_they_lie } else { better_of(Plan(bolt), as_they_lie) }
}
