// The jobs that the page can start from.
import ./cloth { Cloth, Repeat }
import ./flaw { Flaw }
import ./job { Job, Order }
import ./panel { Panel, Shape }

pub const blank_job = Job { cloth: Cloth { length: 1000, width: 140 } }

// A first visit opens with this one.
pub const example_job = Job {
  order: Order {
    cloth_name: "Pomegranate silk brocade",
    mill: "Tessitura San Zaccaria",
    reference: "PO 4417",
    buyer: "Marta Okafor, Wardrobe Buyer",
    price: 185.00,
  },
  cloth: Cloth {
    length: 950,
    width: 140,
    along: Repeat { step: 32, first: 6 },
    across: Repeat { step: 35 },
  },
  flaws: [
    Flaw { number: 1, kind: :slub, is_visible: false, along: 211, across: 48, length: 4, width: 5 },
    Flaw { number: 2, kind: :snag, along: 281, across: 104, length: 5, width: 5 },
    Flaw { number: 3, kind: :streak, along: 470, across: 30, length: 72, width: 5 },
    Flaw { number: 4, kind: :snag, is_visible: false, along: 662, across: 44, length: 4, width: 4 },
    Flaw { number: 5, kind: :stain, along: 846, across: 60, length: 16, width: 22 },
  ],
  panels: [
    Panel { name: "Cloak back", shape: Shape { length: 215, width: 136, hem: 14 }, quantity: 1 },
    Panel { name: "Cloak front", shape: Shape { length: 190, width: 66, hem: 14 }, quantity: 2 },
    Panel { name: "Skirt", shape: Shape { length: 122, width: 66, hem: 12 }, quantity: 6 },
  ],
}
