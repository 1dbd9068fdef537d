import ./cloth { Repeat }
import ./helpers { first_place_taken, plans_for, plans_on }
import ./panel { Panel, Shape, pieces_of }
import ./samples { speck, wardrobe_job }

// The search works down the cloth and never looks back, so it passes over the room for B3.
test "a piece isn't called missing when it has room beside the others" {
  bolt = Cloth { length: 2700, width: 140, along: Repeat { step: 45, first: 27 } }
  sizes = [(142, 67, 12, 5), (104, 35, 7, 3), (133, 71, 5, 1), (147, 41, 13, 2), (220, 110, 8, 8)]
  panels = sizes.map(((length, width, hem, quantity)) => Panel {
    name: "Skirt",
    shape: Shape { length, width, hem },
    quantity,
  })

  flaws = [
    Flaw { ..speck(1, 93, across: 91), width: 8 },
    Flaw { ..speck(2, 250, across: 79), width: 6 },
    Flaw { ..speck(3, 701, across: 72), width: 6 },
    Flaw { ..speck(4, 1178, across: 29, is_visible: false), width: 5 },
    Flaw { ..speck(5, 1384, across: 83, is_visible: false), width: 8 },
  ]

  layout = plans_on(bolt, flaws, pieces_of(panels)).actual.bolt
  b3 = layout.cuts.first_where(cut => cut.piece.mark() == "B3")
  expect b3.map(cut => (cut.area.along, cut.area.across)) == some((1287, 76))
}

test "on jobs of a real size, neither plan would take a missing piece at any point" {
  set_time_limit(120s)
  plans = plans_for(wardrobe_job(each(0..24)))
  for bolt in [plans.actual.bolt, plans.flawless.bolt] {
    expect bolt.missing.all(piece => first_place_taken(bolt, piece) is none)
  }
}

fn all_cuts(plans: Comparison) -> List<List<layout.Cut>> {
  (actual, flawless) = (plans.actual, plans.flawless)
  [actual.bolt.cuts, actual.top_up.cuts, flawless.bolt.cuts, flawless.top_up.cuts]
}

test "pieces that are too wide move no other piece, in either plan or on its new cloth" {
  set_time_limit(120s)
  seed = each(0..24)
  var job = wardrobe_job(seed)
  without = plans_for(job)

  usable = job.cloth.width - job.cloth.across.first_start()
  job.panels += List.filled_by(1 + seed % 3, i => Panel {
    name: "Train",
    shape: Shape { length: 200, width: usable + 1 + i, hem: 5 },
    quantity: 1 + 8 * seed,
  })

  expect all_cuts(plans_for(job)) == all_cuts(without)
}

test "on jobs of a real size, one snag adds no more new cloth than the panel that it spoils" {
  set_time_limit(120s)
  seed = each(0..24)
  var job = wardrobe_job(seed)
  job.flaws = []

  // Every other bolt is only just long enough.
  if seed % 2 == 0 {
    job.cloth.length = cloth.max_length
    job.cloth.length = plans_for(job).actual.bolt.used()
  }

  sound = plans_for(job).actual
  spoiled = sound.bolt.cuts[seed % sound.bolt.cuts.size].area
  job.flaws = [speck(1, spoiled.along + spoiled.length / 2, across: spoiled.across + 10)]
  expect plans_for(job).actual.top_up.used()
    <= sound.top_up.cloth.along.next_start(sound.top_up.used()) + spoiled.length
}

test "the order in which the flaws were pinned moves no piece" {
  set_time_limit(120s)
  job = wardrobe_job(each(0..24))
  reversed =
    job.flaws.reversed().map(flaw => Flaw { ..flaw, number: job.flaws.size + 1 - flaw.number })
  expect all_cuts(plans_on(job.cloth, reversed, pieces_of(job.panels))) == all_cuts(plans_for(job))
}

// On sound cloth the search leaves a piece over, and the snag leads it to fit them all.
test "a plan that beats the flawless one by luck takes its place" {
  bolt = Cloth { length: 917, width: 140, along: Repeat { step: 52, first: 1 } }
  sizes = [(237, 45, 10, 4), (72, 30, 2, 3), (226, 100, 12, 1), (189, 70, 1, 2)]
  pieces = pieces_of(sizes.map(((length, width, hem, quantity)) => Panel {
    name: "Skirt",
    shape: Shape { length, width, hem },
    quantity,
  }))

  expect plans_on(bolt, [], pieces).flawless.needs_new_cloth()
  plans = plans_on(bolt, [speck(1, 52, across: 5, size: 3)], pieces)
  expect plans.actual.bolt.missing.is_empty() and plans.actual.bolt.used() == 903
  expect plans.flawless.bolt.cuts == plans.actual.bolt.cuts
}
