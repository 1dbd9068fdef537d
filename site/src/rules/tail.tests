import random
import ./cloth { Cloth, Repeat }
import ./panel { Piece }

// The pieces are scattered, so there are gaps between and beside them, as well as after them.
fn scattered(seed: Int) -> Layout {
  var rng = random.new(u64(seed))
  small = Cloth {
    length: 8 + rng.below(16),
    width: 2 + rng.below(5),
    along: Repeat { step: 1 + rng.below(4), first: rng.below(5) },
    across: Repeat { step: 1 + rng.below(3), first: rng.below(2) },
  }

  flaws = List.filled_by(1 + rng.below(3), number => Flaw {
    number,
    is_visible: rng.below(2) == 0,
    along: rng.below(small.length + 1),
    across: rng.below(small.width + 1),
    length: 1 + rng.below(if number == 2 { 20 } else { 2 }),
    width: 1 + rng.below(2),
  })

  wanted = List.filled_by(1 + rng.below(4), line => Piece {
    line,
    number: 1,
    shape: Shape { length: 3 + rng.below(4), width: 1 + rng.below(4), hem: rng.below(3) },
  })

  var bolt = Layout(small, flaws, wanted)
  for piece in wanted {
    for _ in 0..20 {
      _ = bolt.place(piece, rng.below(small.length), rng.below(small.width))
    }
  }

  bolt
}

// Asks a layout, at every point, whether it would take one more piece but for this flaw.
fn costs_a_piece(flaw: Flaw, piece: Piece, bolt: Layout) -> Bool {
  for along in 0..bolt.cloth.length {
    for across in 0..bolt.cloth.width {
      var sound = Layout(bolt.cloth, [], bolt.required + [piece])
      var flawed = Layout(bolt.cloth, [flaw], [piece])
      for cut in bolt.cuts { _ = sound.place(cut.piece, cut.area.along, cut.area.across) }
      if sound.place(piece, along, across) and not flawed.place(piece, along, across) {
        return true
      }
    }
  }

  false
}

test "the stretch ends with the last flaw that keeps some panel from being added" {
  set_time_limit(120s)
  bolt = scattered(each(0..1000))
  ends = bolt.flaws
    .filter(flaw => bolt.required.any(piece => costs_a_piece(flaw, piece, bolt)))
    .map(flaw => min(flaw.along + flaw.length, bolt.cloth.length))
  expect (ends + [bolt.used()]).max() == bolt.used() + spoiled_tail(bolt)
}
