// Where the pieces are cut from a length of cloth. The brief's rules are the claims on `Layout`.
import ./area { Area, covers }
import ./cloth { Cloth }
import ./flaw { Flaw }
import ./panel { Piece, Shape }

// A piece, and the cloth that it's cut from.
pub data Cut { piece: Piece, area: Area }

// The part of a cut that shows when the costume is worn, which is all but its hem allowance.
pub fn Cut.body(self) -> Area { Area { ..@area, length: @area.length - @piece.shape.hem } }

// Other modules can read these fields but can't write them, so every Layout keeps the claims.
pub type Layout {
  pub readonly cloth: Cloth,
  pub readonly flaws: List<Flaw>,
  pub readonly required: List<Piece>,
  pub readonly cuts: List<Cut>,
  pub readonly missing: List<Piece>,
}
  // Placed panels never overlap.
  claim every later in 0..@cuts.size {
    every earlier in 0..later { not @cuts[earlier].area.overlaps(@cuts[later].area) }
  }
  // They never turn sideways: a panel's length runs along the cloth, and its width across.
  claim every cut in @cuts {
    cut.area.length == cut.piece.shape.length and cut.area.width == cut.piece.shape.width
  }
  // They never hang over an edge or an end of the cloth.
  claim every cut in @cuts {
    0 <= cut.area.along <= @cloth.length - cut.area.length
      and 0 <= cut.area.across <= @cloth.width - cut.area.width
  }
  // They all start at the same point in the pattern.
  claim every cut in @cuts {
    (cut.area.along - @cloth.along.first_start()) % @cloth.along.step == 0
      and (cut.area.across - @cloth.across.first_start()) % @cloth.across.step == 0
  }
  // None starts before the pattern's first match.
  claim every cut in @cuts {
    cut.area.along >= @cloth.along.first_start() and cut.area.across >= @cloth.across.first_start()
  }
  // They never contain any part of a visible flaw.
  claim every cut in @cuts {
    every flaw in @flaws {
      if flaw.is_visible { not flaw.area().overlaps(cut.area) }
    }
  }
  // If a flaw does touch a panel, none of it is above the hem allowance.
  claim every cut in @cuts {
    every flaw in @flaws {
      if flaw.area().overlaps(cut.area) {
        flaw.along >= cut.area.along + cut.area.length - cut.piece.shape.hem
      }
    }
  }
  // Every required piece is either placed once or listed as missing, and never both.
  claim is_permutation(@cuts.map(cut => cut.piece) + @missing, @required)

// No flaw ever shows on a costume. This goes by the measurements as they were entered, a square
// centimetre at a time, so it shares no helper with the code.
pub proof fn no_flaw_shows(layout: Layout, cut: Cut, flaw: Flaw, along: Int, across: Int) {
  require layout.cuts.has(cut) and covers(cut.area, along, across)
  require layout.flaws.has(flaw)
  require 0 <= along - flaw.along < flaw.length and 0 <= across - flaw.across < flaw.width
  claim not flaw.is_visible
  claim along - cut.area.along >= cut.piece.shape.length - cut.piece.shape.hem
}

pub spec fn times(piece: Piece, pieces: [Piece]) -> Int { pieces.count(other => other == piece) }

// Starts a layout in which every piece is still missing.
pub fn Layout.new(cloth: Cloth, flaws: [Flaw], pieces: [Piece]) -> Layout {
  Layout { cloth, flaws, required: pieces, cuts: [], missing: pieces }
}

// A panel of this shape could lie here, beside those that are placed, if there were no flaws.
pub spec fn is_free_place(bolt: Layout, shape: Shape, along: Int, across: Int) -> Bool {
  bolt.cloth.holds(shape.at(along, across))
    and bolt.cloth.along.has_start_at(along)
    and bolt.cloth.across.has_start_at(across)
    and every cut in bolt.cuts { not cut.area.overlaps(shape.at(along, across)) }
}

pub spec fn spoils_place(flaw: Flaw, shape: Shape, along: Int, across: Int) -> Bool {
  flaw.area().overlaps(shape.at(along, across))
    and (flaw.is_visible or flaw.along < along + shape.length - shape.hem)
}

// The rules would let one more panel of this shape lie here, with the others left as they are.
pub spec fn fits_at(bolt: Layout, shape: Shape, along: Int, across: Int) -> Bool {
  is_free_place(bolt, shape, along, across)
    and every flaw in bolt.flaws { not spoils_place(flaw, shape, along, across) }
}

fn Layout.allows(self, cut: Cut) -> Bool {
  @cloth.holds(cut.area)
    and @cloth.along.has_start_at(cut.area.along)
    and @cloth.across.has_start_at(cut.area.across)
    and @cuts.all(other => not other.area.overlaps(cut.area))
    and @flaws.all(flaw => not spoils(flaw, cut))
}

pub fn spoils(flaw: Flaw, cut: Cut) -> Bool {
  flaw.area().overlaps(if flaw.is_visible { cut.area } else { cut.body() })
}

// Places a missing piece with its top corner at this point. Returns false, and changes nothing, if
// the piece isn't missing or a rule forbids it.
pub fn Layout.place(edit self, piece: Piece, along: Int, across: Int) -> Bool {
  // It never refuses a cut that the rules allow, such as one with a minor flaw in its hem.
  claim result == (old @missing.has(piece) and fits_at(old self, piece.shape, along, across))
  claim @cloth == old @cloth and @flaws == old @flaws and @required == old @required
  claim if result {
    @cuts == old @cuts + [Cut { piece, area: piece.shape.at(along, across) }]
  } else {
    identical(self, old self)
  }

  position = @missing.find(piece) else return false
  cut = Cut { piece, area: piece.shape.at(along, across) }
  if not @allows(cut) { return false }

  @missing.remove(position)
  @cuts.push(cut)
  true
}

// How far along the cloth the last piece ends.
pub fn Layout.used(self) -> Int {
  claim every cut in @cuts { cut.area.end() <= result }
  claim if @cuts.is_empty() {
    result == 0
  } else {
    any cut in @cuts { cut.area.end() == result }
  }

  @cuts.map(cut => cut.area.end()).max() else 0
}

// The square centimetres of the pieces that are missing.
pub fn Layout.unplaced_area(self) -> Int {
  @missing.sum(piece => piece.shape.length * piece.shape.width)
}

// Of two layouts of the same pieces, the fuller places more area, or as much on less of the cloth.
pub fn Layout.is_fuller_than(self, other: Layout) -> Bool {
  (@unplaced_area(), @used()) < (other.unplaced_area(), other.used())
}

// Each flaw misses every piece, or is minor and only in hems.
pub spec fn are_harmless(flaws: [Flaw], layout: Layout) -> Bool {
  every cut in layout.cuts {
    every flaw in flaws {
      not spoils_place(flaw, cut.piece.shape, cut.area.along, cut.area.across)
    }
  }
}

// The flaws are harmless to every cut but the one at this index.
pub spec fn spoil_only(flaws: [Flaw], layout: Layout, at: Int) -> Bool {
  every other, cut in layout.cuts {
    other == at or every flaw in flaws {
      not spoils_place(flaw, cut.piece.shape, cut.area.along, cut.area.across)
    }
  }
}

// Returns the same cuts on cloth that has these flaws instead, less those that they spoil.
pub fn Layout.unspoiled_by(self, flaws: [Flaw]) -> Layout {
  claim result.cloth == @cloth and result.flaws == flaws and result.required == @required
  claim every at, cut in @cuts {
    if spoil_only(flaws, self, at) {
      result.missing.size <= @missing.size + 1 and every piece: Piece {
        times(piece, result.missing)
          <= times(piece, @missing) + if piece == cut.piece { 1 } else { 0 }
      }
    }
  }

  var cuts = List<Cut>(), spoiled = List<Piece>()
  for done, cut in @cuts {
    invariant is_permutation(cuts.map(it => it.piece) + spoiled, @cuts[..done].map(it => it.piece))
    invariant every kept in cuts {
      @cuts.has(kept) and not flaws.any(flaw => spoils(flaw, kept))
    }

    invariant every kept in cuts {
      every later in @cuts[done..] { not kept.area.overlaps(later.area) }
    }

    invariant every at, only in @cuts {
      if spoil_only(flaws, self, at) {
        spoiled.is_empty() or (at < done and spoiled == [only.piece])
      }
    }

    if flaws.any(flaw => spoils(flaw, cut)) { spoiled.push(cut.piece) } else { cuts.push(cut) }
  }

  var place_in_list = Map<Piece, Int>()
  for place, piece in @required { place_in_list[piece] = place }
  missing = (@missing + spoiled).sorted_by(piece => place_in_list[piece])
  Layout { ..self, flaws, cuts, missing }
}

// Returns the same cuts on cloth that has these flaws instead, or none if they spoil any.
pub fn Layout.same_cuts_despite(self, flaws: [Flaw]) -> Layout? {
  if @cuts.any(cut => flaws.any(flaw => spoils(flaw, cut))) { return none }
  Layout { ..self, flaws }
}

// Adds a layout of the missing pieces, which has kept clear of these flaws and these cuts.
pub fn Layout.joined_by(self, rest: Layout) -> Layout {
  proved require rest.cloth == @cloth and rest.required == @missing
  proved require every flaw in @flaws { rest.flaws.has(flaw) }
  proved require every cut in @cuts {
    every other in rest.cuts { not cut.area.overlaps(other.area) }
  }

  Layout { ..self, cuts: @cuts + rest.cuts, missing: rest.missing }
}

pub fn Layout.without_flaws(self) -> Layout { Layout { ..self, flaws: [] } }
