// A piece that has been cut from the bolt, and what that stops the buyer from changing.
import ./area { Area }
import ./cloth { Cloth, Distance }
import ./layout { Cut }
import ./panel { Panel, Piece, is_required }
import ./units { metres }

pub data Tick { piece: Piece, along: Distance, across: Distance }

pub fn Tick.of(cut: Cut) -> Tick {
  Tick { piece: cut.piece, along: cut.area.along, across: cut.area.across }
}

pub fn Tick.area(self) -> Area { @piece.shape.at(@along, @across) }

pub fn Tick.cut(self) -> Cut { Cut { piece: @piece, area: @area() } }

// A mark isn't enough, since a piece may be cut more than once.
pub fn Tick.name(self) -> Text { "{@piece.mark()} at {metres(@along)}, {@across} cm" }

pub table Clash | effect: Str {
  off_cloth     | "leave a cut off the cloth"
  off_pattern   | "leave a cut off the pattern"
  off_list      | "take a cut piece off the list"
  resized       | "alter the size or hem of a cut piece"
}

// Says why this cut couldn't be part of a job with this cloth and list, or none if it could.
pub fn Tick.clash_with(self, cloth: Cloth, panels: [Panel]) -> Clash? {
  claim (result is none) == (is_on(cloth, self) and is_required(@piece, panels))

  if not cloth.holds(@area()) { return :off_cloth }
  if not (cloth.along.has_start_at(@along) and cloth.across.has_start_at(@across)) {
    return :off_pattern
  }

  panel = panels.get(@piece.line) else return :off_list
  if panel.is_removed or not (1 <= @piece.number <= panel.quantity) { return :off_list }
  if panel.shape != @piece.shape { :resized } else { none }
}

// The cut is wholly on the cloth, and starts on its pattern.
pub fn is_on(cloth: Cloth, tick: Tick) -> Bool {
  tick.along + tick.piece.shape.length <= cloth.length
    and tick.across + tick.piece.shape.width <= cloth.width
    and cloth.along.has_start_at(tick.along)
    and cloth.across.has_start_at(tick.across)
}

// No cloth is cut twice.
pub fn are_apart(ticks: [Tick]) -> Bool {
  every later in 0..ticks.size {
    every earlier in 0..later { not ticks[earlier].area().overlaps(ticks[later].area()) }
  }
}

// The cut that's in the way of an edit.
pub data Obstacle { tick: Tick, clash: Clash }

pub fn Obstacle.message(self) -> Text {
  "That would {@clash.effect}, so nothing was changed. First untick {@tick.name()}, in the cutting list."
}
