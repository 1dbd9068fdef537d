// The flawed cloth past the last panel, which only a flaw that spoils a free place adds to.
import ./flaw { Flaw }
import ./lanes { starts_ruled_out }
import ./layout { Layout, is_free_place, spoils_place }
import ./panel { Shape }
import ./room { first_free_start }

// The place may be for any size on the list, even one that has no piece missing.
spec fn spoils_a_free_place(flaw: Flaw, bolt: Layout) -> Bool {
  any piece in bolt.required {
    any across in 0..bolt.cloth.width {
      any along in 0..bolt.cloth.length {
        is_free_place(bolt, piece.shape, along, across)
          and spoils_place(flaw, piece.shape, along, across)
      }
    }
  }
}

pub fn spoiled_tail(bolt: Layout) -> Int {
  // The mill isn't charged for a harmless flaw: any stretch ends with one that spoils a free place.
  claim result == 0 or any flaw in bolt.flaws {
    spoils_a_free_place(flaw, bolt)
      and bolt.used() + result == min(flaw.along + flaw.length, bolt.cloth.length)
  }

  // The buyer isn't left with such a flaw beyond it.
  claim result >= 0
  claim every flaw in bolt.flaws {
    if spoils_a_free_place(flaw, bolt) {
      bolt.used() + result >= min(flaw.along + flaw.length, bolt.cloth.length)
    }
  }

  used = bolt.used()
  shapes = Set.of(bolt.required.map(piece => piece.shape))
  var end = used
  for at, flaw in bolt.flaws {
    invariant every seen in bolt.flaws[..at] {
      if spoils_a_free_place(seen, bolt) { end >= min(seen.along + seen.length, bolt.cloth.length) }
    }

    reach = min(flaw.area().end(), bolt.cloth.length)
    if reach > end and shapes.any(shape => spoils_a_place_for(shape, flaw, bolt)) { end = reach }
  }

  end - used
}

fn spoils_a_place_for(shape: Shape, flaw: Flaw, bolt: Layout) -> Bool {
  claim result == any across in 0..bolt.cloth.width {
    any along in 0..bolt.cloth.length {
      is_free_place(bolt, shape, along, across) and spoils_place(flaw, shape, along, across)
    }
  }

  cloth = bolt.cloth
  (first, last) = starts_ruled_out(flaw, shape)
  taken =
    bolt.cuts.map(cut => cut.area).filter(area => area.end() > first).sorted_by(area => area.along)
  for across in 0..cloth.width {
    is_lane = cloth.across.has_start_at(across) and across + shape.width <= cloth.width
    meets_flaw = flaw.across < across + shape.width and across < flaw.across + flaw.width
    if not (is_lane and meets_flaw) { continue }
    start = first_free_start(shape, first, across, cloth.along, taken)
    if start <= last and start + shape.length <= cloth.length {
      prove is_free_place(bolt, shape, start, across)
      return true
    }
  }

  false
}
