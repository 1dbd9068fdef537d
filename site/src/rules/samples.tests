// The flaws and jobs that the tests share.
import random
import ./cloth { Cloth, Distance, Length, Repeat, Width }
import ./flaw { Flaw }
import ./job { Job, Order }
import ./layout { Layout }
import ./panel { Panel, Piece, Quantity, Shape }

// A flaw of 10 × 5 cm, whose two measures can't be mixed up in a drawing or a list.
pub fn snag(number: Size, along: Distance, is_visible: Bool = true) -> Flaw {
  Flaw { number, is_visible, along, across: 40, length: 10, width: 5 }
}

// A small, square flaw.
pub fn speck(
  number: Size,
  along: Distance,
  across: Distance = 40,
  size: Width = 2,
  is_visible: Bool = true,
) -> Flaw {
  Flaw { number, is_visible, along, across, length: size, width: size }
}

// A job that's easy to work by hand. Only one panel fits across, so on sound cloth the cloaks
// start at 0, 3 and 6 m, and the last ends at 8.90 m.
pub const cloaks = Job {
  order: Order {
    cloth_name: "Gold damask",
    mill: "Holt Mill",
    reference: "PO 7",
    buyer: "Ana",
    price: 80.50,
  },
  cloth: Cloth {
    length: 1000,
    width: 100,
    along: Repeat { step: 50 },
    across: Repeat { step: 50 },
  },
  panels: [Panel { name: "Cloak", shape: Shape { length: 290, width: 80, hem: 29 }, quantity: 3 }],
}

// The snag moves two cloaks to 1.50 and 4.50 m, and leaves no room for the third.
pub const snagged_cloaks = Job { ..cloaks, flaws: [snag(1, 110)] }

// These cloaks lie as the others do, but have a short hem, and no repeat across to match.
pub const wide_cloaks = Job {
  order: Order { price: 185.00 },
  cloth: Cloth { length: 1000, width: 140, along: Repeat { step: 50 } },
  panels: [Panel { name: "Cloak", shape: Shape { length: 290, width: 136, hem: 10 }, quantity: 3 }],
}

// Panels by their length, width and quantity, with 10 cm hems.
pub fn panels_of(sizes: [(Length, Width, Quantity)]) -> List<Panel> {
  sizes.map(((length, width, quantity)) => Panel {
    name: "Skirt",
    shape: Shape { length, width, hem: 10 },
    quantity,
  })
}

// A job on plain cloth, as most of the cases about cutting are.
pub fn plain_job(length: Length, sizes: [(Length, Width, Quantity)]) -> Job {
  Job { cloth: Cloth { length, width: 140 }, panels: panels_of(sizes) }
}

// The pieces are scattered, so there are gaps between and beside them, as well as after them.
pub fn scattered(seed: Int) -> Layout {
  var rng = random.new(u64(seed))
  small = Cloth {
    length: 8 + rng.below(16),
    width: 2 + rng.below(5),
    along: Repeat { step: 1 + rng.below(4), first: rng.below(5) },
    across: Repeat { step: 1 + rng.below(3), first: rng.below(2) },
  }

  flaws = List.filled_by(1 + rng.below(3), number => Flaw {
    number,
    is_visible: rng.below(2) == 0,
    along: rng.below(small.length + 1),
    across: rng.below(small.width + 1),
    length: 1 + rng.below(if number == 2 { 20 } else { 2 }),
    width: 1 + rng.below(2),
  })

  wanted = List.filled_by(1 + rng.below(4), line => Piece {
    line,
    number: 1,
    shape: Shape { length: 3 + rng.below(4), width: 1 + rng.below(4), hem: rng.below(3) },
  })

  var bolt = Layout(small, flaws, wanted)
  for piece in wanted {
    for _ in 0..20 {
      _ = bolt.place(piece, rng.below(small.length), rng.below(small.width))
    }
  }

  bolt
}

// A job of a real size, which is often too large to search fully, on a bolt that's often too short.
pub fn wardrobe_job(seed: Int) -> Job {
  var rng = random.new(u64(seed))
  bolt = Cloth {
    length: 300 + rng.below(1200),
    width: 110 + rng.below(41),
    along: Repeat { step: 10 + rng.below(50), first: rng.below(40) },
    across: Repeat {
      step: if rng.below(2) == 0 { 1 } else { 5 + rng.below(30) },
      first: rng.below(3) * 4,
    },
  }

  panels = List.filled_by(2 + rng.below(4), _ => Panel {
    name: "Skirt",
    shape: Shape { length: 60 + rng.below(170), width: 25 + rng.below(100), hem: rng.below(15) },
    quantity: 1 + rng.below(5),
  })

  flaws = List.filled_by(1 + rng.below(8), i => Flaw {
    number: i + 1,
    is_visible: rng.below(3) > 0,
    along: rng.below(bolt.length),
    across: rng.below(bolt.width),
    length: 1 + rng.below(if i == 4 { 200 } else { 10 }),
    width: 1 + rng.below(10),
  })

  Job { cloth: bolt, flaws, panels }
}
