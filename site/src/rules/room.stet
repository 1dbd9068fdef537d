// Where one more piece could be cut, with the others left as they lie.
import ./area { Area }
import ./cloth { Repeat, max_length }
import ./layout { Cut, Layout, fits_at, times }
import ./panel { Piece, Shape }

pub spec fn has_room(layout: Layout, shape: Shape) -> Bool {
  any across in 0..layout.cloth.width {
    any along in 0..layout.cloth.length { fits_at(layout, shape, along, across) }
  }
}

pub spec fn has_no_room_before(layout: Layout, shape: Shape, start: Int) -> Bool {
  every across in 0..layout.cloth.width {
    every along in 0..start { not fits_at(layout, shape, along, across) }
  }
}

// No missing piece could be added.
pub spec fn is_full(layout: Layout) -> Bool {
  every piece in layout.missing { not has_room(layout, piece.shape) }
}

pub spec fn missing_area(layout: Layout) -> Int {
  layout.missing.sum(piece => piece.shape.length * piece.shape.width)
}

// Places each missing piece that has room, beginning with the largest.
pub fn fill_gaps(edit layout: Layout) {
  claim is_full(layout)
  claim layout.cloth == old layout.cloth and layout.flaws == old layout.flaws
  claim layout.required == old layout.required

  // It only adds.
  claim every cut in old layout.cuts { layout.cuts.has(cut) }
  claim identical(layout, old layout) or missing_area(layout) < missing_area(old layout)
  claim if is_full(old layout) { identical(layout, old layout) }
  claim starts_at_the_nearest_room(layout, old layout)
  claim every piece: Piece {
    times(piece, layout.missing) <= times(piece, old layout.missing)
  }

  var without_room = Set<Shape>()
  loop {
    // Adding a piece never makes room for another.
    invariant every shape in without_room { not has_room(layout, shape) }

    // So far it has only added.
    invariant identical(layout, old layout) or missing_area(layout) < missing_area(old layout)
    invariant starts_at_the_nearest_room(layout, old layout)

    waiting = layout.missing.filter(piece => not without_room.has(piece.shape))
    piece = waiting.max_by(it => it.shape.length * it.shape.width) else return
    if first_room(layout, piece.shape) is some((along, across)) {
      spec area_before = missing_area(layout)
      _ = layout.place(piece, along, across)

      // The piece is never refused, so the loop moves on.
      prove missing_area(layout) == area_before - piece.shape.length * piece.shape.width
    } else {
      without_room.add(piece.shape)
    }
  }
}

// The cuts that were added come after the others, and the first is as near the cut end as can be.
pub spec fn starts_at_the_nearest_room(filled: Layout, before: Layout) -> Bool {
  count = before.cuts.size
  filled.cuts.size >= count
    and filled.cuts[..count] == before.cuts
    and if filled.cuts.size > count {
      has_no_room_before(before, filled.cuts[count].piece.shape, filled.cuts[count].area.along)
    }
}

// Returns the top corner, as along and across, of the room that's nearest to the cut end.
pub fn first_room(layout: Layout, shape: Shape) -> (Int, Int)? {
  claim if result is some((along, across)) { fits_at(layout, shape, along, across) }
  claim (result is none) == not has_room(layout, shape)
  claim if result is some((along, _)) { has_no_room_before(layout, shape, along) }

  cloth = layout.cloth
  ruled_out = corners_ruled_out(layout, shape)
  var first: (Int, Int)? = none
  for across in 0..cloth.width - shape.width + 1 {
    invariant if first is some(found) { fits_at(layout, shape, found.0, found.1) }
    invariant every lane in 0..across {
      every start in 0..cloth.length {
        if fits_at(layout, shape, start, lane) { first is some(found) and found.0 <= start }
      }
    }

    if not cloth.across.has_start_at(across) { continue }
    along = first_free_start(corner, 0, across, cloth.along, ruled_out)
    if along + shape.length > cloth.length { continue }
    first = min(first else (along, across), (along, across))
  }

  first
}

// The square centimetre at a panel's top corner.
const corner = Shape { length: 1, width: 1, hem: 0 }

// Where this shape's top corner can't be, because of a cut or a flaw, in order along the cloth.
fn corners_ruled_out(layout: Layout, shape: Shape) -> List<Area> {
  by_cuts = layout.cuts.map(cut => corners_reaching(cut.area, shape.length, shape.width))
  by_flaws = layout.flaws.map(
    flaw => corners_reaching(flaw.area(), shape.length_clear_of(flaw), shape.width)
  )

  (by_cuts + by_flaws).sorted_by(area => area.along)
}

// The top corners from which a rectangle of this size would reach into the area.
fn corners_reaching(area: Area, length: Int, width: Int) -> Area {
  Area {
    along: area.along - length + 1,
    across: area.across - width + 1,
    length: area.length + length - 1,
    width: area.width + width - 1,
  }
}

// Slides a shape down its lane, a repeat at a time, until it's clear of the cloth that's taken.
pub fn first_free_start(
  shape: Shape,
  from: Int,
  across: Int,
  repeat: Repeat,
  taken: [Area],
) -> Int {
  proved require every later in 0..taken.size {
    every earlier in 0..later { taken[earlier].along <= taken[later].along }
  }

  claim result >= from and repeat.has_start_at(result)
  claim every area in taken { not area.overlaps(shape.at(result, across)) }
  claim every along in from..result {
    if repeat.has_start_at(along) {
      any area in taken { area.overlaps(shape.at(along, across)) }
    }
  }

  var start = repeat.next_start(from)
  for area in taken {
    if area.overlaps(shape.at(start, across)) { start = repeat.next_start(area.end()) }
  }

  start
}

// The most that one cut can push a piece along: its own length, the piece's and a repeat.
pub const ample_length = 3 * max_length

// Sound cloth with that much for each piece has room for one that's narrow enough, wherever the
// others lie.
pub proof fn ample_cloth_has_room(layout: Layout, shape: Shape) {
  spec cloth = layout.cloth

  require layout.flaws.is_empty() and cloth.along.first_start() == 0
  require cloth.length >= (layout.cuts.size + 1) * ample_length

  claim if cloth.is_wide_enough_for(shape.width) { has_room(layout, shape) }

  spec along = clear_start(layout.cuts, shape, cloth.along, 0)
  prove if cloth.is_wide_enough_for(shape.width) {
    fits_at(layout, shape, along, cloth.across.first_start())
  }
}

// Steps past one cut at a time, until none is level with the shape.
spec fn clear_start(cuts: [Cut], shape: Shape, repeat: Repeat, from: Int) -> Int {
  require from >= 0 and from % repeat.step == 0
  require every cut in cuts { cut.area.length <= max_length }
  claim from <= result <= from + cuts.size * ample_length and result % repeat.step == 0
  claim every cut in cuts {
    cut.area.along + cut.area.length <= result or result + shape.length <= cut.area.along
  }

  at = cuts.find_where(
    cut => from < cut.area.along + cut.area.length and cut.area.along < from + shape.length
  ) else return from
  end = cuts[at].area.along + cuts[at].area.length
  clear_start(cuts.without(at), shape, repeat, end.ceil_div(repeat.step) * repeat.step)
}

// If just one piece is waiting for sound cloth, it starts no later than a row after the others.
pub proof fn one_piece_adds_a_row(before: Layout, filled: Layout, extra: Piece, row: Int) {
  spec is_alone = every piece: Piece {
    if before.cloth.is_wide_enough_for(piece.shape.width) {
      times(piece, before.missing) <= if piece == extra { 1 } else { 0 }
    }
  }

  spec is_free_row = row >= before.used() and before.cloth.along.has_start_at(row)

  require before.flaws.is_empty()
  require filled.cloth == before.cloth and filled.required == before.required
  require starts_at_the_nearest_room(filled, before)

  claim if is_alone and is_free_row { filled.used() <= row + extra.shape.length }

  spec count = before.cuts.size
  spec added = filled.cuts[count..].map(cut => cut.piece)
  prove filled.cuts.map(cut => cut.piece) == before.cuts.map(cut => cut.piece) + added
  prove every piece: Piece { times(piece, added) <= times(piece, before.missing) }
  prove if is_alone {
    every piece in added { piece == extra }
  }

  prove if is_alone { added.size == times(extra, added) }
  prove if added.size > 0 and is_alone and is_free_row and row < filled.cuts[count].area.along {
    fits_at(before, extra.shape, row, filled.cuts[count].area.across)
  }
}
