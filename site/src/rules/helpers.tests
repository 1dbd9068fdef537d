// What the rules' tests share.
import random
import ./cloth { Cloth, Repeat }
import ./flaw { Flaw }
import ./layout { Layout }
import ./panel { Piece, Shape }

// The pieces are scattered, so there are gaps between and beside them, as well as after them.
pub fn scattered(seed: Int) -> Layout {
  var rng = random.new(u64(seed))
  small = Cloth {
    length: 8 + rng.below(16),
    width: 2 + rng.below(5),
    along: Repeat { step: 1 + rng.below(4), first: rng.below(5) },
    across: Repeat { step: 1 + rng.below(3), first: rng.below(2) },
  }

  flaws = List.filled_by(1 + rng.below(3), number => Flaw {
    number,
    is_visible: rng.below(2) == 0,
    along: rng.below(small.length + 1),
    across: rng.below(small.width + 1),
    length: 1 + rng.below(if number == 2 { 20 } else { 2 }),
    width: 1 + rng.below(2),
  })

  wanted = List.filled_by(1 + rng.below(4), line => Piece {
    line,
    number: 1,
    shape: Shape { length: 3 + rng.below(4), width: 1 + rng.below(4), hem: rng.below(3) },
  })

  var bolt = Layout(small, flaws, wanted)
  for piece in wanted {
    for _ in 0..20 {
      _ = bolt.place(piece, rng.below(small.length), rng.below(small.width))
    }
  }

  bolt
}
