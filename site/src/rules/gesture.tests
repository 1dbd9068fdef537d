const plain = Cloth { length: 500, width: 100 }
const hole = Flaw { number: 1, kind: :hole, along: 200, across: 50, length: 10, width: 4 }

fn dragged(grip: Grip, along: Int, across: Int) -> Flaw {
  Gesture {
    grip,
    flaw: hole,
    from: Point { along: 205, across: 40 },
    to: Point { along, across },
  }.outcome(plain)
}

test "a press pins a small flaw, even in a corner" {
  press = Gesture { grip: :mark, flaw: hole, from: Point { along: 499, across: 0 } }
  expect press.outcome(plain) == Flaw { ..hole, along: 497, across: 0, length: 3, width: 3 }
}

test "a flaw can be marked backward, and its shape suggests its kind" {
  expect dragged(:mark, 106, 37)
    == Flaw { ..hole, kind: :streak, along: 106, across: 37, length: 100, width: 4 }
  expect dragged(:mark, 225, 60).kind == :stain
  expect dragged(:mark, 208, 40).kind == :snag
}

test "moving keeps a flaw's size, and resizing keeps its corner" {
  expect dragged(:move, 215, 999) == Flaw { ..hole, along: 210, across: 96 }
  expect dragged(:resize, 215, -999) == Flaw { ..hole, length: 20, width: 1 }
}

test "a streak that runs off the end is shortened from where its corner is drawn" {
  streak = Flaw { ..hole, length: 2000 }
  (from, to) = (Point { along: 500, across: 54 }, Point { along: 400, across: 54 })
  expect Gesture { grip: :resize, flaw: streak, from, to }.outcome(plain).length == 200
}

test "no drag takes a flaw off the cloth" (grip: Grip, along: i16, across: i16) {
  expect plain.holds(dragged(grip, along, across).area())
}
