// How far the cutting has got: the pieces that have been cut, and a plan for the others.
import ./flaw { Flaw }
import ./layout { Cut, Layout, fits_at, spoils, spoils_place }
import ./panel { Shape }
import ./plan { Comparison, Plan }
import ./tick { Tick, are_apart, is_on }

// `bolt` has the cuts that count and the pieces that are planned, so a Layout's rules hold for
// both. `top_up` has the missing pieces, on new cloth.
pub type Progress {
  pub readonly ticks: List<Tick>,
  pub readonly bolt: Layout,
  pub readonly top_up: Layout,
}
  // Nothing is planned on cloth that's gone, even if that cut is spoiled or spare.
  claim every cut in @bolt.cuts {
    every tick in @ticks { cut == tick.cut() or not cut.area.overlaps(tick.area()) }
  }
  // A sound cut counts, just where it was made, unless an earlier one of that piece does.
  claim every at, tick in @ticks {
    if is_sound(tick, @bolt.flaws) {
      any first in @ticks[..at + 1] { first.piece == tick.piece and @bolt.cuts.has(first.cut()) }
    }
  }
  // A piece is only missing if what's left has no room for it, with the others as they lie.
  claim every piece in @bolt.missing { not has_room_left(@bolt, @ticks, piece.shape) }
  // The new cloth has each missing piece that's narrow enough.
  claim @top_up.required == @bolt.missing
  claim every piece in @top_up.missing { not @bolt.cloth.is_wide_enough_for(piece.shape.width) }

spec fn is_sound(tick: Tick, flaws: [Flaw]) -> Bool {
  every flaw in flaws {
    not spoils_place(flaw, tick.piece.shape, tick.along, tick.across)
  }
}

spec fn has_room_left(bolt: Layout, ticks: [Tick], shape: Shape) -> Bool {
  any across in 0..bolt.cloth.width {
    any along in 0..bolt.cloth.length {
      fits_at(bolt, shape, along, across)
        and every tick in ticks { not tick.area().overlaps(shape.at(along, across)) }
    }
  }
}

pub fn Progress.uncut(plan: Plan) -> Progress {
  Progress { ticks: [], bolt: plan.bolt, top_up: plan.top_up }
}

// Plans the uncut pieces on what's left. `plans` are for the same job on an uncut bolt.
pub fn Progress.new(plans: Comparison, ticks: [Tick]) -> Progress {
  spec job = plans.actual.bolt
  require are_apart(ticks)
  require every tick in ticks {
    is_on(plans.actual.bolt.cloth, tick) and plans.actual.bolt.required.has(tick.piece)
  }

  claim result.ticks == ticks
  claim result.bolt.cloth == job.cloth and result.bolt.flaws == job.flaws
  claim result.bolt.required == job.required
  claim if ticks.is_empty() { result.bolt == job and result.top_up == plans.actual.top_up }

  if ticks.is_empty() { return Progress.uncut(plans.actual) }

  // A spoiled cut is refused, and so is one whose piece already has a sound cut.
  uncut = plans.actual.bolt
  var counted = Layout(uncut.cloth, uncut.flaws, uncut.required)
  for tick in ticks { _ = counted.place(tick.piece, tick.along, tick.across) }

  rest = plans.replanned(uncut.flaws + ticks.map(hole_left_by), counted.missing)
  Progress { ticks, bolt: counted.joined_by(rest.bolt), top_up: rest.top_up }
}

// To the search, cloth that's gone is one more flaw that no piece may touch.
fn hole_left_by(tick: Tick) -> Flaw {
  shape = tick.piece.shape
  Flaw {
    number: 0,
    kind: :hole,
    is_visible: true,
    along: tick.along,
    across: tick.across,
    length: shape.length,
    width: shape.width,
  }
}

// Ticks off pieces just as they're planned. Returns none if one of them isn't.
pub fn Progress.with_ticks(self, later: [Tick]) -> Progress? {
  claim (result is none) == any tick in later { not @bolt.cuts.has(tick.cut()) }

  // Ticking moves no piece, and so changes no length.
  claim if result is some(next) {
    next.ticks == @ticks + later and next.bolt == @bolt and next.top_up == @top_up
  }

  if later.any(tick => not @bolt.cuts.has(tick.cut())) { return none }
  Progress { ..self, ticks: @ticks + later }
}

pub table Stage | label: Str {
  planned       | "Planned"
  cut           | "Cut"
  spare         | "Spare"
  spoiled       | "Spoiled"
}

pub data Laid { cut: Cut, stage: Stage }

// All that has been cut from the bolt, and then all that's planned on it.
pub fn Progress.on_bolt(self) -> List<Laid> {
  made = @ticks.map(tick => Laid { cut: tick.cut(), stage: @stage_of(tick) })
  made + @planned().map(cut => Laid { cut, stage: :planned })
}

fn Progress.planned(self) -> List<Cut> {
  made = @ticks.map(tick => tick.cut())
  @bolt.cuts.filter(cut => not made.has(cut))
}

fn Progress.stage_of(self, tick: Tick) -> Stage {
  claim (result == :spoiled) == not is_sound(tick, @bolt.flaws)
  claim (result == :cut) == @bolt.cuts.has(tick.cut())

  if @is_spoiled(tick) { :spoiled } else if @bolt.cuts.has(tick.cut()) { :cut } else { :spare }
}

pub fn Progress.is_spoiled(self, tick: Tick) -> Bool {
  @bolt.flaws.any(flaw => spoils(flaw, tick.cut()))
}

// How far along the bolt the last piece ends, whether it counts or not.
pub fn Progress.used(self) -> Int {
  max(@bolt.used(), @ticks.map(tick => tick.area().end()).max() else 0)
}

// The length of the bolt and the new cloth, laid end to end.
pub fn Progress.span(self) -> Int { @bolt.cloth.length + @top_up.used() }
