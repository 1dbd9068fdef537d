import ./cloth { Cloth }
import ./panel { Piece, Shape }

test "a piece that slides off the end goes into a gap that will hold it" {
  cloak = Piece { line: 0, number: 1, shape: Shape { length: 200, width: 60, hem: 0 } }
  skirt = Piece { line: 1, number: 1, shape: Shape { length: 100, width: 40, hem: 0 } }
  var original = Layout(Cloth { length: 300, width: 100 }, [], [cloak, skirt])
  expect original.place(cloak, 0, 0) and original.place(skirt, 200, 0)

  snag = Flaw { number: 1, along: 8, across: 10, length: 2, width: 2 }
  expect slide_past([snag], original).cuts.map(cut => cut.area)
    == [cloak.shape.at(10, 0), skirt.shape.at(0, 60)]
}
