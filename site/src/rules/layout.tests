import ./cloth { Repeat }
import ./panel { Shape }

const brocade = Cloth {
  length: 410,
  width: 120,
  along: Repeat { step: 50, first: 10 },
  across: Repeat { step: 30 },
}

const front = Piece { line: 0, number: 1, shape: Shape { length: 100, width: 60, hem: 8 } }
const back = Piece { ..front, number: 2 }

// The piece runs from 10 to 110 cm, so its hem allowance begins at 102.
fn fits_over_flaw(along: cloth.Distance, is_visible: Bool) -> Bool {
  snag = Flaw { number: 1, is_visible, along, across: 20, length: 3, width: 3 }
  var layout = Layout(brocade, [snag], [front])
  layout.place(front, 10, 0)
}

test "a visible flaw can't be anywhere in a panel, even in its hem" {
  expect [7, 8, 50, 104, 109, 110].filter(along => fits_over_flaw(along, true)) == [7, 110]
}

test "a minor flaw can be in the hem, but not a centimetre above it" {
  expect [7, 8, 50, 101, 102, 109].filter(along => fits_over_flaw(along, false)) == [7, 102, 109]
}

test "a piece has to start on the pattern and stay on the cloth" {
  var layout = Layout(brocade, [], [front])
  for (along, across) in [(0, 0), (10, 10), (360, 0), (10, 90), (-40, 0)] {
    expect not layout.place(front, along, across)
  }

  expect layout.place(front, 310, 60)
  expect layout.used() == 410
}

test "pieces can touch but not overlap, and none is placed twice" {
  var layout = Layout(brocade, [], [front, back])
  expect layout.used() == 0
  expect layout.place(front, 10, 0)
  expect not layout.place(front, 210, 0)
  expect not layout.place(back, 60, 30)
  expect layout.missing == [back]
  expect layout.place(back, 60, 60)
  expect layout.missing.is_empty() and layout.used() == 160
}
