import ./cloth { Distance, Length, Repeat }
import ./flaw { Flaw }
import ./helpers { plans_on }
import ./panel { Panel, Shape, pieces_of }
import ./samples { panels_of, speck }

const cloak = Panel {
  name: "Cloak",
  shape: Shape { length: 290, width: 100, hem: 10 },
  quantity: 3,
}

// On sound cloth, the cloaks start at 0, 300 and 600, and the last ends at 890.
fn loss_on(length: Length, flaws: [Flaw], panels: [Panel] = [cloak]) -> Loss {
  brocade = Cloth { length, width: 100, along: Repeat { step: 50 } }
  Loss(plans_on(brocade, flaws, pieces_of(panels)))
}

// The extra cloth consumed, the request and the buyer's own purchase.
fn amounts(loss: Loss) -> (Int, Int, Int) { (loss.extra(), loss.to_replace(), loss.to_buy()) }

test "flaws between panels, in a hem or in the spare cloth cost nothing" {
  harmless = [speck(1, 294), speck(2, 585, is_visible: false), speck(3, 950)]
  expect amounts(loss_on(1000, harmless)) == (0, 0, 0)
}

test "a flaw that pushes the panels along costs the repeats that they skip" {
  loss = loss_on(1000, [speck(1, 60)])
  expect loss.actual == Usage { cut: 990, new_cloth: 0 }
  expect amounts(loss) == (100, 100, 0)
}

test "a panel that's pushed off the end is replaced whole" {
  loss = loss_on(1000, [speck(1, 110)])
  expect loss.actual == Usage { cut: 740, new_cloth: 290 }
  expect amounts(loss) == (140, 300, 0)
}

test "cloth up to the last flaw counts when a panel needed it" {
  loss = loss_on(1000, [speck(1, 848), speck(2, 1500)])
  expect loss.actual == Usage { cut: 590, spoiled: 260, new_cloth: 290 }
  expect amounts(loss) == (250, 300, 0)
}

test "a streak from end to end costs the bolt, and no more" {
  expect amounts(loss_on(990, [Flaw { ..speck(1, 0), length: 2000 }])) == (990, 990, 0)
}

// A fresh search lays these out in 7.16 m of new cloth, though they fitted the 7.15 m bolt.
test "a ruined bolt that was just long enough is made good by its replacement" {
  bolt = Cloth { length: 715, width: 140, along: Repeat { step: 12 } }
  panels = panels_of([(116, 37, 1), (168, 91, 1), (130, 40, 5), (207, 84, 2)])
  stain = Flaw { number: 1, along: 0, across: 0, length: 715, width: 140 }
  loss = Loss(plans_on(bolt, [stain], pieces_of(panels)))
  expect loss.flawless.new_cloth == 0
  expect (loss.to_replace(), loss.to_buy()) == (715, 0)
  expect loss.actual.new_cloth == loss.flawless.cut
}

test "the mill isn't blamed for a bolt that was ordered too short" {
  expect amounts(loss_on(700, [speck(1, 650)])) == (0, 0, 290)
  expect amounts(loss_on(700, [speck(1, 110)])) == (150, 300, 290)
}

test "nor for a panel that's wider than the cloth" {
  train = Panel { name: "Train", shape: Shape { length: 50, width: 101, hem: 0 }, quantity: 1 }
  expect amounts(loss_on(1000, [speck(1, 950)], panels: [cloak, train])) == (0, 0, 0)
}

test "with no panels there's nothing to claim" {
  expect amounts(loss_on(1000, [speck(1, 60)], panels: [])) == (0, 0, 0)
}

type Along = Int where 0 <= it < 1000

test "the missing panels can be cut from the replacement" (places: List<Along>) {
  loss = loss_on(1000, places.map(along => speck(1, along)))
  expect loss.actual.new_cloth <= loss.to_replace() <= 1000
}

// Sliding the flawless plan along by a panel and a repeat would always clear a single snag. A fresh
// search of this job misses that, and would claim over three metres.
test "one snag costs no more than a panel, even in a job too large to search fully" {
  bolt = Cloth { length: 15_000, width: 140, along: Repeat { step: 44 } }
  chorus = panels_of([(176, 73, 14), (143, 42, 7), (110, 71, 12), (163, 40, 5), (130, 69, 10)])
  expect Loss(plans_on(bolt, [speck(1, 664)], pieces_of(chorus))).extra() <= 176 + 44
}

test "four trains that are too wide to cut don't turn harmless flaws into a claim" {
  bolt = Cloth { length: 727, width: 145, along: Repeat { step: 27, first: 29 } }
  sizes = [(186, 38, 13, 2), (84, 32, 8, 2), (80, 42, 5, 4), (169, 27, 11, 1), (107, 57, 7, 4)]
  trains = (200, 160, 5, 4)
  panels = (sizes[..] + [trains]).map(((length, width, hem, quantity)) => Panel {
    name: "Skirt",
    shape: Shape { length, width, hem },
    quantity,
  })

  flaws = [
    Flaw { number: 1, is_visible: false, along: 237, across: 132, length: 5, width: 7 },
    Flaw { number: 2, along: 157, across: 55, length: 7, width: 9 },
  ]

  loss = Loss(plans_on(bolt, flaws, pieces_of(panels)))
  expect (loss.actual.cut, loss.to_replace()) == (514, 0)
}
