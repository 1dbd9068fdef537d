// A fault in the cloth, and the rectangle that it spoils.
import ./area { Area, covers }
import ./cloth { Distance, Length, Width }

pub table Kind | label: Str {
  snag         | "Snag"
  streak       | "Streak"
  slub         | "Slub"
  stain        | "Stain"
  hole         | "Hole"
  misweave     | "Misweave"
}

// `is_visible` says that it would show from the audience. Any other flaw is minor.
pub data Flaw {
  key number: Size,
  kind: Kind = :snag,
  is_visible: Bool = true,
  along: Distance,
  across: Distance,
  length: Length,
  width: Width,
}

pub fn Flaw.area(self) -> Area {
  // Every rule about flaws rests on this: the area is all the cloth that was marked, and no more.
  claim every along: Int {
    every across: Int {
      covers(result, along, across)
        == (0 <= along - @along < @length and 0 <= across - @across < @width)
    }
  }

  Area { along: @along, across: @across, length: @length, width: @width }
}
