import random
import ./cloth { Repeat }
import ./helpers { plans_on }
import ./panel { Panel, pieces_of }
import ./plan { Plan }
import ./progress { Progress }
import ./room { first_room }
import ./tick { Tick }

fn pieces(
  length: cloth.Length,
  width: cloth.Width,
  quantity: panel.Quantity,
  hem: cloth.Distance = 0,
) -> List<Piece> {
  pieces_of([Panel { name: "Skirt", shape: Shape { length, width, hem }, quantity }])
}

fn corners(layout: Layout) -> List<(Int, Int)> {
  layout.cuts.map(cut => (cut.area.along, cut.area.across)).sorted()
}

const brocade = Cloth { length: 500, width: 120, along: Repeat { step: 40, first: 5 } }

test "pieces go side by side, and each row waits for the pattern" {
  expect corners(lay_out(brocade, [], pieces(100, 60, 4))) == [(5, 0), (5, 60), (125, 0), (125, 60)]
}

test "a minor flaw is left in a hem, where a visible one pushes the piece on" {
  snag = Flaw { number: 1, along: 98, across: 30, length: 2, width: 2 }
  skirt = pieces(100, 120, 1, hem: 8)
  expect corners(lay_out(brocade, [Flaw { ..snag, is_visible: false }], skirt)) == [(5, 0)]
  expect corners(lay_out(brocade, [snag], skirt)) == [(125, 0)]
}

test "a piece that would only fit sideways is missing" {
  expect lay_out(brocade, [], pieces(50, 121, 1)).missing.size == 1
}

test "a piece between two flaws leaves room for its neighbors" {
  wide = Cloth { length: 900, width: 150 }
  snag = Flaw { number: 1, along: 5, across: 10, length: 5, width: 2 }
  layout = lay_out(wide, [snag, Flaw { ..snag, across: 140 }], pieces(200, 50, 3))
  expect corners(layout) == [(0, 50), (10, 0), (10, 100)]
}

test "two narrow pieces lie beside two that are end to end" {
  panels = [(169, 50), (175, 17), (113, 50), (187, 24)].map(((length, width)) => Panel {
    name: "Sash",
    shape: Shape { length, width, hem: 10 },
    quantity: 1,
  })

  expect lay_out(Cloth { length: 363, width: 120 }, [], pieces_of(panels)).used() == 169 + 113
}

fn area_of(missing: [Piece]) -> Int { missing.sum(piece => piece.shape.length * piece.shape.width) }

// Lower is better.
fn score(plan: Plan) -> (Int, Int, Int) {
  (plan.top_up.used(), area_of(plan.bolt.missing), plan.bolt.used())
}

// Tries every piece at every point, and leaving it out too. For each choice of missing pieces that
// works, it notes the least cloth used.
fn try_every_layout(layout: Layout, waiting: [Piece], edit least_used: Map<List<Piece>, Int>) {
  piece = waiting.first() else {
    edit least = least_used.get_or_insert(layout.missing, layout.used())
    least = min(least, layout.used())
    return
  }

  try_every_layout(layout, waiting[1..], edit least_used)
  var tried = copy layout
  for along in 0..layout.cloth.length {
    for across in 0..layout.cloth.width {
      if not tried.place(piece, along, across) { continue }
      try_every_layout(tried, waiting[1..], edit least_used)
      tried = layout
    }
  }
}

fn can_place_all(layout: Layout) -> Bool {
  piece = layout.missing.first() else return true
  var tried = copy layout
  for along in 0..layout.cloth.length {
    for across in 0..layout.cloth.width {
      if not tried.place(piece, along, across) { continue }
      if can_place_all(tried) { return true }
      tried = layout
    }
  }

  false
}

// Lengthens the new cloth a centimetre at a time, until it holds what some layout leaves missing.
fn best_possible(job: Layout) -> (Int, Int, Int) {
  var least_used = Map<List<Piece>, Int>()
  try_every_layout(job, job.required, edit least_used)

  var new_cloth = Cloth { ..job.cloth, length: 0, along: Repeat { step: job.cloth.along.step } }
  loop {
    var scores = List<(Int, Int, Int)>()
    for missing, used in least_used {
      wanted = missing.filter(piece => piece.shape.width <= new_cloth.width)
      if can_place_all(Layout(new_cloth, [], wanted)) {
        scores.push((new_cloth.length, area_of(missing), used))
      }
    }

    if scores.min() is some(best) { return best }
    new_cloth.length += 1
  }
}

fn small_job(seed: Int) -> Layout {
  var rng = random.new(u64(seed))
  small = Cloth {
    length: 6 + rng.below(9),
    width: 2 + rng.below(5),
    along: Repeat { step: 1 + rng.below(3), first: rng.below(2) },
    across: Repeat { step: 1 + rng.below(2) },
  }

  flaws = List.filled_by(rng.below(4), number => Flaw {
    number,
    is_visible: rng.below(2) == 0,
    along: rng.below(small.length),
    across: rng.below(small.width),
    length: 1 + rng.below(2),
    width: 1 + rng.below(2),
  })

  wanted = List.filled_by(2 + rng.below(3), line => Piece {
    line,
    number: 1,
    shape: Shape { length: 3 + rng.below(4), width: 1 + rng.below(4), hem: rng.below(3) },
  })

  Layout(small, flaws, wanted)
}

test "on small jobs, no layout at all is better than the search's" {
  set_time_limit(120s)
  job = small_job(each(0..600))
  var least_used = Map<List<Piece>, Int>()
  try_every_layout(job, job.required, edit least_used)
  layout = lay_out(job.cloth, job.flaws, job.required)
  expect least_used.map((missing, used) => (area_of(missing), used)).min()
    == some((area_of(layout.missing), layout.used()))
}

test "on small jobs, no plan at all is better than the page's, with the flaws or without" {
  set_time_limit(120s)
  job = small_job(each(0..600))
  plans = plans_on(job.cloth, job.flaws, job.required)
  expect score(plans.actual) == best_possible(job)
  expect score(plans.flawless) == best_possible(job.without_flaws())
}

// The cuts are made anywhere, and before the flaws are found, so some are spoiled.
test "on small jobs, no plan for what's left after some cuts is better than the page's" {
  set_time_limit(120s)
  seed = each(0..600)
  job = small_job(seed)
  var rng = random.new(u64(seed)), made = job.without_flaws()
  for _ in 0..20 {
    piece = job.required[rng.below(1 + seed % 2)]
    _ = made.place(piece, rng.below(job.cloth.length), rng.below(job.cloth.width))
  }

  holes = made.cuts.map(cut => Flaw {
    number: 0,
    along: cut.area.along,
    across: cut.area.across,
    length: cut.area.length,
    width: cut.area.width,
  })

  sound = made.unspoiled_by(job.flaws)
  (new_cloth, missing_area, used) =
    best_possible(Layout(job.cloth, job.flaws + holes, sound.missing))
  found = Progress(plans_on(job.cloth, job.flaws, job.required), made.cuts.map(Tick.of))
  expect (found.top_up.used(), area_of(found.bolt.missing), found.used())
    == (new_cloth, missing_area, max(used, made.used()))
}

// Tries the pieces in every order, with each at the first room that it has.
fn shortest_by_hand(layout: Layout) -> Int {
  lengths = layout.missing.map(piece => {
    (along, across) = first_room(layout, piece.shape) else panic("the cloth is too short")
    var next = copy layout
    _ = next.place(piece, along, across)
    shortest_by_hand(next)
  })

  lengths.min() else layout.used()
}

// These have too many places for a trial of every layout.
test "on small jobs of narrow pieces and wide cloth, no order of cutting beats the search" {
  set_time_limit(120s)
  var rng = random.new(u64(each(0..300)))
  plain = Cloth { length: 1000, width: 120 + rng.below(31) }
  wanted = List.filled_by(4, line => Piece {
    line,
    number: 1,
    shape: Shape { length: 50 + rng.below(200), width: 15 + rng.below(20 + 20 * line), hem: 10 },
  })

  expect lay_out(plain, [], wanted).used() <= shortest_by_hand(Layout(plain, [], wanted))
}

test "the search never proposes a cut that's refused" (
  bolt: Cloth,
  flaws: List<Flaw>,
  shapes: List<Shape>,
) {
  set_time_limit(120s)
  wanted = pieces_of(shapes.map(shape => Panel { name: "Skirt", shape, quantity: 2 }))
  layout = lay_out(bolt, flaws, wanted)
  expect layout.cuts.size + layout.missing.size == wanted.size
}
