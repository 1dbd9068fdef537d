// Lays out the pieces that are missing from the bolt, on new cloth.
import ./cloth { Cloth, Repeat }
import ./layout { Layout, times }
import ./panel { Piece }
import ./room { ample_cloth_has_room, ample_length, fill_gaps, is_full, one_piece_adds_a_row }
import ./search { lay_out }

// What a Plan needs of its new cloth: it's sound, matches the bolt, and has all that will fit it.
pub spec fn is_top_up_for(bolt: Layout, top_up: Layout) -> Bool {
  top_up.required == bolt.missing
    and top_up.flaws.is_empty()
    and is_same_weave(top_up.cloth, bolt.cloth)
    and top_up.cloth.along.first == 0
    and every piece in top_up.missing { not bolt.cloth.is_wide_enough_for(piece.shape.width) }
}

pub fn top_up_for(bolt: Layout) -> Layout {
  claim is_top_up_for(bolt, result)

  top_up = lay_out(new_cloth_for(bolt), [], bolt.missing)
  prove every piece in top_up.missing { not bolt.cloth.is_wide_enough_for(piece.shape.width) } by {
    ample_cloth_has_room(top_up, piece.shape)
  }

  top_up
}

// This can't run out, however badly the pieces are laid. Only the part that's used is paid for.
fn new_cloth_for(bolt: Layout) -> Cloth {
  along = Repeat { step: bolt.cloth.along.step }
  Cloth { ..bolt.cloth, length: bolt.missing.size * ample_length, along }
}

// Lays the bolt's missing pieces on new cloth just as they lie on the model. Any that the model
// lacks go wherever there's room.
pub fn top_up_like(model: Layout, bolt: Layout) -> Layout {
  proved require is_same_weave(model.cloth, bolt.cloth)
  claim is_top_up_for(bolt, result)
  claim if lacks_only(model, bolt, none) { result.used() <= model.used() }
  claim every extra: Piece {
    if model.cloth.along.first == 0 and lacks_only(model, bolt, extra) {
      result.used() <= next_row(model) + extra.shape.length
    }
  }

  (ample, lead) = (new_cloth_for(bolt), model.cloth.along.first_start())
  var top_up = Layout(Cloth { ..ample, length: ample.length + model.used() }, [], bolt.missing)
  for at, cut in model.cuts {
    // The places still to come are free, so each of them takes a piece if one is waiting.
    invariant every placed in top_up.cuts {
      every later in model.cuts[at..] {
        not placed.area.overlaps(later.piece.shape.at(later.area.along - lead, later.area.across))
      }
    }

    invariant every piece: Piece {
      times(piece, top_up.missing)
        <= max(times(piece, bolt.missing) - times(piece, model.cuts[..at].map(it => it.piece)), 0)
    }

    invariant every placed in top_up.cuts { placed.area.end() <= model.used() }

    // A piece that isn't missing is refused.
    _ = top_up.place(cut.piece, cut.area.along - lead, cut.area.across)
  }

  spec copied = top_up
  fill_gaps(edit top_up)
  prove every piece in top_up.missing { not bolt.cloth.is_wide_enough_for(piece.shape.width) } by {
    ample_cloth_has_room(top_up, piece.shape)
  }

  prove if lacks_only(model, bolt, none) { is_full(copied) }
  prove every extra: Piece {
    if model.cloth.along.first == 0 and lacks_only(model, bolt, extra) {
      top_up.used() <= next_row(model) + extra.shape.length
    }
  } by {
    one_piece_adds_a_row(copied, top_up, extra, next_row(model))
  }

  top_up
}

pub spec fn is_same_weave(a: Cloth, b: Cloth) -> Bool {
  a.width == b.width and a.across == b.across and a.along.step == b.along.step
}

// The model places each of the bolt's missing pieces that's narrow enough, except perhaps this one.
pub spec fn lacks_only(model: Layout, bolt: Layout, extra: Piece?) -> Bool {
  every piece: Piece {
    if bolt.cloth.is_wide_enough_for(piece.shape.width) {
      times(piece, bolt.missing)
        <= times(piece, model.cuts.map(it => it.piece)) + if piece == extra { 1 } else { 0 }
    }
  }
}

// Where the pattern first lets a panel start, after all those that are placed.
pub spec fn next_row(layout: Layout) -> Int {
  if layout.cuts.is_empty() {
    layout.cloth.along.first_start()
  } else {
    layout.cloth.along.next_start(layout.used())
  }
}
