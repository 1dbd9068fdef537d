// How far the cutting has got: the pieces that have been cut, and a plan for the others.
import ./cloth { Repeat }
import ./comparison { Comparison }
import ./flaw { Flaw }
import ./layout { Cut, Layout, fits_at, spoils, spoils_place, times }
import ./panel { Panel, Piece, Shape, is_required, pieces_of }
import ./plan { Plan }
import ./replan { replanned }
import ./room { has_room }
import ./tick { Tick, are_apart, is_on }

// `bolt` has the cuts that count and the pieces that are planned, so a Layout's rules hold for
// both. `top_up` has the missing pieces, on new cloth.
pub type Progress {
  pub readonly ticks: List<Tick>,
  pub readonly bolt: Layout,
  pub readonly top_up: Layout,
}
  // Nothing is planned on cloth that's gone, even if that cut is spoiled or spare.
  claim every cut in @bolt.cuts {
    every tick in @ticks { cut == tick.cut() or not cut.area.overlaps(tick.area()) }
  }
  // A sound cut counts, just where it was made, unless an earlier one of that piece does.
  claim every at in 0..@ticks.size { counts_if_first(@bolt, @ticks, at) }
  // A piece is only missing if what's left has no room for it, with the others as they lie.
  claim every piece in @bolt.missing { not has_room_left(@bolt, @ticks, piece.shape) }
  // The new cloth has the bolt's width and pattern, and each missing piece that's narrow enough.
  claim @top_up.cloth.width == @bolt.cloth.width and @top_up.cloth.across == @bolt.cloth.across
  claim @top_up.cloth.along == Repeat { step: @bolt.cloth.along.step, first: 0 }
  claim @top_up.required == @bolt.missing
  claim every piece in @top_up.missing { not @bolt.cloth.is_wide_enough_for(piece.shape.width) }

spec fn is_sound(tick: Tick, flaws: [Flaw]) -> Bool {
  every flaw in flaws {
    not spoils_place(flaw, tick.piece.shape, tick.along, tick.across)
  }
}

spec fn counts_if_first(bolt: Layout, ticks: [Tick], at: Int) -> Bool {
  require 0 <= at < ticks.size

  not is_sound(ticks[at], bolt.flaws) or any first in 0..=at {
    ticks[first].piece == ticks[at].piece and bolt.cuts.has(ticks[first].cut())
  }
}

spec fn has_room_left(bolt: Layout, ticks: [Tick], shape: Shape) -> Bool {
  any across in 0..bolt.cloth.width {
    any along in 0..bolt.cloth.length {
      fits_at(bolt, shape, along, across)
        and every tick in ticks { not tick.area().overlaps(shape.at(along, across)) }
    }
  }
}

pub fn Progress.uncut(plan: Plan) -> Progress {
  Progress { ticks: [], bolt: plan.bolt, top_up: plan.top_up }
}

// Plans the uncut pieces on what's left. `plans` are for the same job on an uncut bolt.
pub fn Progress.new(plans: Comparison, ticks: [Tick]) -> Progress {
  spec job = plans.actual.bolt
  require are_apart(ticks)
  require every tick in ticks {
    is_on(plans.actual.bolt.cloth, tick) and plans.actual.bolt.required.has(tick.piece)
  }

  claim result.ticks == ticks
  claim result.bolt.cloth == job.cloth and result.bolt.flaws == job.flaws
  claim result.bolt.required == job.required
  claim if ticks.is_empty() { result.bolt == job and result.top_up == plans.actual.top_up }

  if ticks.is_empty() { return Progress.uncut(plans.actual) }

  uncut = plans.actual.bolt
  counted = cuts_that_count(uncut, ticks)
  rest = replanned(plans, uncut.flaws + ticks.map(hole_left_by), counted.missing)
  prove every tick in ticks { rest.bolt.flaws.has(hole_left_by(tick)) }
  prove every cut in rest.bolt.cuts {
    every tick in ticks { not cut.area.overlaps(tick.area()) }
  }

  bolt = counted.joined_by(rest.bolt)
  prove every piece in bolt.missing { not has_room_left(bolt, ticks, piece.shape) } by {
    room_left_is_room_between_holes(bolt, rest.bolt, ticks, piece.shape)
  }

  Progress { ticks, bolt, top_up: rest.top_up }
}

proof fn room_left_is_room_between_holes(bolt: Layout, rest: Layout, ticks: [Tick], shape: Shape) {
  require rest.cloth == bolt.cloth and every cut in rest.cuts { bolt.cuts.has(cut) }
  require every flaw in rest.flaws {
    bolt.flaws.has(flaw) or any tick in ticks { flaw == hole_left_by(tick) }
  }

  claim if has_room_left(bolt, ticks, shape) { has_room(rest, shape) }
}

// Lays out just the first sound cut of each piece, for the same job as `uncut`.
fn cuts_that_count(uncut: Layout, ticks: [Tick]) -> Layout {
  proved require are_apart(ticks)
  proved require every tick in ticks { is_on(uncut.cloth, tick) and uncut.required.has(tick.piece) }
  claim result.cloth == uncut.cloth and result.flaws == uncut.flaws
  claim result.required == uncut.required
  claim every cut in result.cuts {
    any tick in ticks { cut == tick.cut() }
  }

  claim every at in 0..ticks.size { counts_if_first(result, ticks, at) }

  var counted = Layout(uncut.cloth, uncut.flaws, uncut.required)
  for done, tick in ticks {
    invariant every cut in counted.cuts {
      any at in 0..done { cut == ticks[at].cut() }
    }

    invariant every at in 0..done { counts_if_first(counted, ticks, at) }

    // A spoiled cut is refused, and so is one whose piece isn't missing any more.
    _ = counted.place(tick.piece, tick.along, tick.across)
  }

  counted
}

// To the search, cloth that's gone is one more flaw that no piece may touch.
fn hole_left_by(tick: Tick) -> Flaw {
  shape = tick.piece.shape
  Flaw {
    number: 0,
    kind: :hole,
    is_visible: true,
    along: tick.along,
    across: tick.across,
    length: shape.length,
    width: shape.width,
  }
}

// Ticks off pieces just as they're planned. Returns none if one of them isn't.
pub fn Progress.with_ticks(self, later: [Tick]) -> Progress? {
  claim (result is none) == any tick in later { not @bolt.cuts.has(tick.cut()) }

  // Ticking moves no piece, and so changes no length.
  claim if result is some(next) {
    next.ticks == @ticks + later and next.bolt == @bolt and next.top_up == @top_up
  }

  if later.any(tick => not @bolt.cuts.has(tick.cut())) { return none }
  Progress { ..self, ticks: @ticks + later }
}

pub table Stage | label: Str {
  planned       | "Planned"
  cut           | "Cut"
  spare         | "Spare"
  spoiled       | "Spoiled"
}

pub data Laid { cut: Cut, stage: Stage }

// The tick that records this cut, or that would once it's made.
pub fn Laid.tick(self) -> Tick { Tick.of(@cut) }

// All that has been cut from the bolt, and then all that's planned on it.
pub fn Progress.on_bolt(self) -> List<Laid> {
  // Each cut is shown just where it was made, with its own mark, and nothing is planned over one.
  claim result.size >= @ticks.size
  claim every at, tick in @ticks {
    result[at].cut == tick.cut() and result[at].stage != :planned
  }

  claim every laid in result[@ticks.size..] {
    laid.stage == :planned and every tick in @ticks { not laid.cut.area.overlaps(tick.area()) }
  }

  made = @ticks.map(tick => Laid { cut: tick.cut(), stage: @stage_of(tick) })
  made + @planned().map(cut => Laid { cut, stage: :planned })
}

fn Progress.planned(self) -> List<Cut> {
  made = @ticks.map(tick => tick.cut())
  @bolt.cuts.filter(cut => not made.has(cut))
}

fn Progress.stage_of(self, tick: Tick) -> Stage {
  claim (result == :spoiled) == not is_sound(tick, @bolt.flaws)
  claim (result == :cut) == @bolt.cuts.has(tick.cut())

  if @is_spoiled(tick) { :spoiled } else if @bolt.cuts.has(tick.cut()) { :cut } else { :spare }
}

// Each piece on the list is just one of soundly cut, planned or missing, and there are no others.
pub proof fn each_piece_is_accounted_for(progress: Progress, panels: [Panel], piece: Piece) {
  require progress.bolt.required == pieces_of(panels)

  spec made = progress.ticks.map(tick => tick.cut())
  spec soundly_cut = progress.bolt.cuts.count(cut => cut.piece == piece and made.has(cut))
  spec planned = progress.planned().count(cut => cut.piece == piece)
  claim soundly_cut + planned + times(piece, progress.bolt.missing)
    == if is_required(piece, panels) { 1 } else { 0 }

  spec placed = progress.bolt.cuts.map(cut => cut.piece)
  prove soundly_cut + planned == times(piece, placed)
}

pub fn Progress.is_spoiled(self, tick: Tick) -> Bool {
  @bolt.flaws.any(flaw => spoils(flaw, tick.cut()))
}

// How far along the bolt the last piece ends, whether it counts or not.
pub fn Progress.used(self) -> Int {
  max(@bolt.used(), @ticks.map(tick => tick.area().end()).max() else 0)
}

// The length of the bolt and the new cloth, laid end to end.
pub fn Progress.span(self) -> Int { @bolt.cloth.length + @top_up.used() }
