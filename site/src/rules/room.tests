import ./cloth { Cloth }
import ./helpers { first_place_taken }
import ./panel { Piece }
import ./samples { scattered }

// Takes up every other piece, so that some of those that are missing have room.
fn thinned(layout: Layout) -> Layout {
  var sparse = Layout(layout.cloth, layout.flaws, layout.required)
  for i, cut in layout.cuts {
    if i % 2 == 0 { _ = sparse.place(cut.piece, cut.area.along, cut.area.across) }
  }

  sparse
}

test "the first room is the first point at which a layout would take the piece" {
  set_time_limit(120s)
  bolt = thinned(scattered(each(0..1000)))
  expect bolt.missing.map(piece => first_room(bolt, piece.shape))
    == bolt.missing.map(piece => first_place_taken(bolt, piece))
}

test "a gap goes to the largest piece that it will hold" {
  pieces = [60, 120, 90].map(length => Piece {
    line: length,
    number: 1,
    shape: Shape { length, width: 50, hem: 0 },
  })

  var layout = Layout(Cloth { length: 100, width: 50 }, [], pieces)
  fill_gaps(edit layout)
  expect layout.cuts.map(cut => cut.area.length) == [90]
}
