import ./helpers { scattered }
import ./panel { Piece }

// Asks the layout at every point in turn.
fn first_place_taken(layout: Layout, piece: Piece) -> (Int, Int)? {
  var tried = copy layout
  for along in 0..layout.cloth.length {
    for across in 0..layout.cloth.width {
      if tried.place(piece, along, across) { return (along, across) }
    }
  }

  none
}

// Takes up every other piece, so that some of those that are missing have room.
fn thinned(layout: Layout) -> Layout {
  var sparse = Layout(layout.cloth, layout.flaws, layout.required)
  for i, cut in layout.cuts {
    if i % 2 == 0 { _ = sparse.place(cut.piece, cut.area.along, cut.area.across) }
  }

  sparse
}

test "the first room is the first point at which a layout would take the piece" {
  set_time_limit(120s)
  bolt = thinned(scattered(each(0..1000)))
  expect bolt.missing.map(piece => first_room(bolt, piece.shape))
    == bolt.missing.map(piece => first_place_taken(bolt, piece))
}
