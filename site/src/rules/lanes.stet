// Where a shape could lie on the cloth, if no other piece were in its way.
import ./cloth { Cloth }
import ./flaw { Flaw }
import ./panel { Shape }

// A strip down the length of the cloth, as wide as the shape.
pub type Lane {
  pub readonly across: Int,
  // The ranges of starts, both ends included, that a flaw rules out. They're sorted.
  blocked: List<(Int, Int)>,
}

pub fn Lane.new(across: Int, shape: Shape, flaws: [Flaw]) -> Lane {
  blocked = flaws
    .filter(flaw => flaw.across < across + shape.width and across < flaw.across + flaw.width)
    .map(flaw => starts_ruled_out(flaw, shape))

  // Cloth that's been cut makes hundreds of these, which nearly all run together.
  var merged = List<(Int, Int)>()
  for (first, last) in blocked.sorted() {
    if merged.last() is some((from, to)) and first <= to {
      merged[merged.size - 1] = (from, max(to, last))
    } else {
      merged.push((first, last))
    }
  }

  Lane { across, blocked: merged }
}

// Returns a lane for each place across the cloth where the pattern lets this shape start.
pub fn lanes_for(shape: Shape, cloth: Cloth, flaws: [Flaw]) -> List<Lane> {
  var lanes = List<Lane>(), across: Int = cloth.across.first_start()
  while across + shape.width <= cloth.width {
    lanes.push(Lane(across, shape, flaws))
    across += cloth.across.step
  }

  lanes
}

// The first and last starts at which a flaw that's in its lane would spoil this shape.
pub fn starts_ruled_out(flaw: Flaw, shape: Shape) -> (Int, Int) {
  (flaw.along - shape.length_clear_of(flaw) + 1, flaw.along + flaw.length - 1)
}

// Returns the first start that's on the pattern and clear of the flaws. `from` is on the pattern.
pub fn Lane.first_clear_start(self, from: Int, cloth: Cloth) -> Int {
  var start = from
  for (first, last) in @blocked {
    if first > start { break }
    if last >= start { start = cloth.along.next_start(last + 1) }
  }

  start
}

test "a lane skips each gap between flaws that's too short for the shape" {
  plain = Cloth { length: 900, width: 52, along: cloth.Repeat { step: 10 } }
  snag = Flaw { number: 1, along: 95, across: 0, length: 1, width: 1 }
  flaws = [Flaw { ..snag, along: 199 }, snag, Flaw { ..snag, along: 300 }]
  lanes = lanes_for(Shape { length: 100, width: 50, hem: 0 }, plain, flaws)
  expect lanes.map(lane => lane.first_clear_start(0, plain)) == [200, 0, 0]
}
