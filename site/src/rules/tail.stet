// The flawed cloth past the last panel, which only a flaw that spoils a free place adds to.
import ./flaw { Flaw }
import ./layout { Layout }
import ./panel { Shape }

// A panel of this shape could lie here, beside those that are placed, if there were no flaws.
spec fn is_free_place(bolt: Layout, shape: Shape, along: Int, across: Int) -> Bool {
  bolt.cloth.holds(shape.at(along, across))
    and bolt.cloth.along.has_start_at(along)
    and bolt.cloth.across.has_start_at(across)
    and every cut in bolt.cuts { not cut.area.overlaps(shape.at(along, across)) }
}

spec fn spoils_place(flaw: Flaw, shape: Shape, along: Int, across: Int) -> Bool {
  flaw.area().overlaps(shape.at(along, across))
    and (flaw.is_visible or flaw.along < along + shape.length - shape.hem)
}

// The place may be for any size on the list, even one that has no piece missing.
spec fn spoils_a_free_place(flaw: Flaw, bolt: Layout) -> Bool {
  any piece in bolt.required {
    any across in 0..bolt.cloth.width {
      any along in 0..bolt.cloth.length {
        is_free_place(bolt, piece.shape, along, across)
          and spoils_place(flaw, piece.shape, along, across)
      }
    }
  }
}

pub fn spoiled_tail(bolt: Layout) -> Int {
  // The mill isn't charged for a harmless flaw: any stretch ends with one that spoils a free place.
  claim result == 0 or any flaw in bolt.flaws {
    spoils_a_free_place(flaw, bolt)
      and bolt.used() + result == min(flaw.along + flaw.length, bolt.cloth.length)
  }

  // The buyer isn't left with such a flaw beyond it.
  claim result >= 0
  claim every flaw in bolt.flaws {
    if spoils_a_free_place(flaw, bolt) {
      bolt.used() + result >= min(flaw.along + flaw.length, bolt.cloth.length)
    }
  }

  on_cloth = bolt.flaws.filter_map(flaw => bolt.cloth.part_of(flaw.area()))
  last_end = on_cloth.map(area => area.end()).max() else 0
  max(last_end - bolt.used(), 0)
}
