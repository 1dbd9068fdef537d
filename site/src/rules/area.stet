// Rectangles on the cloth, in whole centimetres.

// `along` is measured from the cut end of the bolt, and `across` from its top edge.
pub data Area { along: Int, across: Int, length: Int, width: Int }

pub fn Area.end(self) -> Int {
  claim result - @along == @length

  @along + @length
}

pub fn Area.far_side(self) -> Int {
  claim result - @across == @width

  @across + @width
}

// Areas that only touch don't overlap, since one cut of the shears parts them.
pub fn Area.overlaps(self, other: Area) -> Bool {
  max(@along, other.along) < min(@end(), other.end())
    and max(@across, other.across) < min(@far_side(), other.far_side())
}

// The part of this area that's inside the frame, or none if they don't overlap.
pub fn Area.within(self, frame: Area) -> Area? {
  claim (result is none) == not @overlaps(frame)
  claim every along: Int {
    every across: Int {
      (result is some(part) and covers(part, along, across))
        == (covers(self, along, across) and covers(frame, along, across))
    }
  }

  if not @overlaps(frame) { return none }
  (along, across) = (max(@along, frame.along), max(@across, frame.across))
  Area {
    along,
    across,
    length: min(@end(), frame.end()) - along,
    width: min(@far_side(), frame.far_side()) - across,
  }
}

// The square centimetre that has its top corner at this point is part of the area.
pub spec fn covers(area: Area, along: Int, across: Int) -> Bool {
  area.along <= along < area.along + area.length
    and area.across <= across < area.across + area.width
}

// Most of a layout's rules rest on `overlaps`, so this ties it to its plain meaning: two areas
// overlap just when some square centimetre is in both.
pub proof fn overlapping_is_sharing_cloth(a: Area, b: Area, along: Int, across: Int) {
  spec corner = (max(a.along, b.along), max(a.across, b.across))
  claim if covers(a, along, across) and covers(b, along, across) { a.overlaps(b) }
  claim if a.overlaps(b) {
    covers(a, corner.0, corner.1) and covers(b, corner.0, corner.1)
  }
}

test "areas overlap when they share a square centimetre, and not when they touch" {
  area = Area { along: 10, across: 20, length: 5, width: 3 }
  expect area.overlaps(Area { along: 14, across: 22, length: 9, width: 9 })
  expect not area.overlaps(Area { ..area, along: 15 })
  expect not area.overlaps(Area { ..area, across: 23 })
  expect not area.overlaps(Area { ..area, along: 12, length: 0 })
}
