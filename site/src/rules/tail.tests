import ./panel { Piece }
import ./samples { scattered }

// Asks a layout, at every point, whether it would take one more piece but for this flaw.
fn costs_a_piece(flaw: Flaw, piece: Piece, bolt: Layout) -> Bool {
  for along in 0..bolt.cloth.length {
    for across in 0..bolt.cloth.width {
      var sound = Layout(bolt.cloth, [], bolt.required + [piece])
      var flawed = Layout(bolt.cloth, [flaw], [piece])
      for cut in bolt.cuts { _ = sound.place(cut.piece, cut.area.along, cut.area.across) }
      if sound.place(piece, along, across) and not flawed.place(piece, along, across) {
        return true
      }
    }
  }

  false
}

test "the stretch ends with the last flaw that keeps some panel from being added" {
  set_time_limit(120s)
  bolt = scattered(each(0..1000))
  ends = bolt.flaws
    .filter(flaw => bolt.required.any(piece => costs_a_piece(flaw, piece, bolt)))
    .map(flaw => min(flaw.along + flaw.length, bolt.cloth.length))
  expect (ends + [bolt.used()]).max() == bolt.used() + spoiled_tail(bolt)
}
