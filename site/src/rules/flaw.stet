// A fault in the cloth, and the rectangle that it spoils.
import ./area { Area }
import ./cloth { Distance, Length, Width }

pub table Kind | label: Str {
  snag         | "Snag"
  streak       | "Streak"
  slub         | "Slub"
  stain        | "Stain"
  hole         | "Hole"
  misweave     | "Misweave"
}

// `is_visible` says that it would show from the audience. Any other flaw is minor.
pub data Flaw {
  key number: Size,
  kind: Kind = :snag,
  is_visible: Bool = true,
  along: Distance,
  across: Distance,
  length: Length,
  width: Width,
}

pub fn Flaw.area(self) -> Area {
  Area { along: @along, across: @across, length: @length, width: @width }
}
