// What a press or a drag on the drawing does to a flaw.
import ./cloth { Cloth }
import ./flaw { Flaw, Kind }

// A press with no drag pins a flaw of this many centimetres each way.
const pin_size = 3

// A square centimetre, which may be off the cloth if the pointer has strayed.
pub data Point { along: Int, across: Int }

pub type Grip = mark | move | resize

// `flaw` is as it was when the press began, and `to` is none until the press becomes a drag.
pub data Gesture { grip: Grip, flaw: Flaw, from: Point, to: Point? = none }

// Returns the flaw as it would be if the pointer were lifted now.
pub fn Gesture.outcome(self, cloth: Cloth) -> Flaw {
  // No drag makes a visible flaw minor, or puts it in another's place in the list.
  claim result.number == @flaw.number and result.is_visible == @flaw.is_visible

  // The corner that's drawn follows the pointer, as far as the opposite one and the cloth's edges.
  claim if @grip == :resize
      and @to is some(pointer)
      and cloth.part_of(@flaw.area()) is some(drawn) {
    end = drawn.end() + pointer.along - @from.along
    far_side = drawn.far_side() + pointer.across - @from.across
    result.along == drawn.along
      and result.across == drawn.across
      and result.along + result.length == min(max(end, drawn.along + 1), cloth.length)
      and result.across + result.width == min(max(far_side, drawn.across + 1), cloth.width)
  }

  to = @to else return if @grip == :mark { pinned(@flaw, @from, cloth) } else { @flaw }
  (along, across) = (to.along - @from.along, to.across - @from.across)
  corner = Point { along: @flaw.along, across: @flaw.across }
  match @grip {
    :mark => {
      marked = spanning(@flaw, @from, to, cloth)
      Flaw { ..marked, kind: likely_kind(marked) }
    }
    :move => moved(@flaw, along, across, cloth)
    :resize => {
      drawn = cloth.part_of(@flaw.area()) else return @flaw
      opposite = Point {
        along: corner.along + max(drawn.length + along - 1, 0),
        across: corner.across + max(drawn.width + across - 1, 0),
      }

      spanning(@flaw, corner, opposite, cloth)
    }
  }
}

// Shifts a flaw by these distances, as far as the cloth's edges allow.
pub fn moved(flaw: Flaw, along: Int, across: Int, cloth: Cloth) -> Flaw {
  Flaw {
    ..flaw,
    along: (flaw.along + along).clamp(0, max(cloth.length - flaw.length, flaw.along)),
    across: (flaw.across + across).clamp(0, max(cloth.width - flaw.width, flaw.across)),
  }
}

fn pinned(flaw: Flaw, at: Point, cloth: Cloth) -> Flaw {
  small = Flaw { ..flaw, along: 0, across: 0, length: pin_size, width: pin_size }
  moved(small, at.along - pin_size / 2, at.across - pin_size / 2, cloth)
}

fn spanning(flaw: Flaw, from: Point, to: Point, cloth: Cloth) -> Flaw {
  (a, b) = (from.kept_on(cloth), to.kept_on(cloth))
  Flaw {
    ..flaw,
    along: min(a.along, b.along),
    across: min(a.across, b.across),
    length: (a.along - b.along).abs() + 1,
    width: (a.across - b.across).abs() + 1,
  }
}

fn Point.kept_on(self, cloth: Cloth) -> Point {
  Point { along: @along.clamp(0, cloth.length - 1), across: @across.clamp(0, cloth.width - 1) }
}

// A first guess from the shape that was drawn, which the buyer can change.
fn likely_kind(flaw: Flaw) -> Kind {
  (short, long) = (min(flaw.length, flaw.width), max(flaw.length, flaw.width))
  if long <= 10 { :snag } else if long >= 3 * short { :streak } else { :stain }
}
