import random
import ./cloth { Cloth, Distance }
import ./helpers { edited, plans_for, progress_of }
import ./job { Job }
import ./panel { Panel, pieces_of }
import ./samples { speck, wardrobe_job }
import ./search

const pair = Job {
  cloth: Cloth { length: 600, width: 140 },
  panels: [Panel { name: "Cloak", shape: Shape { length: 200, width: 140, hem: 10 }, quantity: 2 }],
}

fn tick_of(number: Int, along: Distance) -> Tick {
  Tick { piece: pieces_of(pair.panels)[number - 1], along, across: 0 }
}

fn listed(ticks: List<Tick>, flaws: List<Flaw> = []) -> List<Text> {
  progress_of(Job { ..pair, ticks, flaws })
    .on_bolt()
    .sorted_by(laid => laid.cut.area.along)
    .map(laid => "{laid.cut.piece.mark()} {laid.cut.area.along} {laid.stage.name}")
}

test "a visible flaw spoils a cut anywhere, and a minor one only above its hem" {
  flaws = [(189, false), (190, false), (199, true), (200, true)].map(
    ((along, is_visible)) => speck(1, along, across: 50, size: 3, is_visible: is_visible)
  )
  stages = flaws.map(flaw => listed([tick_of(1, 0)], flaws: [flaw])[0])
  expect stages == ["A1 0 spoiled", "A1 0 cut", "A1 0 spoiled", "A1 0 cut"]
}

test "the first sound cut that was made counts, wherever it lies" {
  ticks: List<Tick> = [tick_of(1, 400), tick_of(1, 0)]
  expect listed(ticks) == ["A1 0 spare", "A2 200 planned", "A1 400 cut"]
  expect listed(ticks, flaws: [speck(1, 450, across: 50, size: 3)])
    == ["A1 0 cut", "A2 200 planned", "A1 400 spoiled"]
}

test "a cut can leave no room for a piece that the uncut bolt would hold" {
  progress =
    progress_of(Job { ..pair, cloth: Cloth { length: 598, width: 140 }, ticks: [tick_of(2, 199)] })
  expect progress.bolt.missing.map(piece => piece.mark()) == ["A1"]
  expect (progress.used(), progress.top_up.used()) == (399, 200)
}

fn with_every_other_tick(job: Job) -> Job {
  var ticked = job
  for i, cut in progress_of(job).planned() {
    if i % 2 == 0 { ticked = ticked.with_tick(Tick.of(cut)) }
  }

  ticked
}

test "on jobs of a real size, cutting to the plan never makes a fresh one worse" {
  set_time_limit(120s)
  job = wardrobe_job(each(0..24))
  before = progress_of(job)
  after = Progress(plans_for(job), with_every_other_tick(job).ticks)
  expect after.top_up.used() <= before.top_up.used()
}

test "on jobs of a real size, a snag in a cut adds no more new cloth than that panel" {
  set_time_limit(120s)
  seed = each(0..24)
  job = with_every_other_tick(Job { ..wardrobe_job(seed), flaws: [] })
  sound = progress_of(job)
  spoiled = job.ticks[seed % job.ticks.size].area()
  flaw = speck(1, spoiled.along + 10, across: spoiled.across + 10, size: 3)
  expect progress_of(edited(job, it => it.flaws.push(flaw))).top_up.used()
    <= sound.top_up.cloth.along.next_start(sound.top_up.used()) + spoiled.length
}

test "with pieces cut, the order in which the flaws were pinned moves no piece" {
  set_time_limit(120s)
  job = wardrobe_job(each(0..24))
  begun = with_every_other_tick(Job { ..job, flaws: [] })
  reversed =
    job.flaws.reversed().map(flaw => Flaw { ..flaw, number: job.flaws.size + 1 - flaw.number })
  one = progress_of(edited(begun, it => it.flaws = job.flaws))
  other = progress_of(edited(begun, it => it.flaws = reversed))
  expect one.on_bolt() == other.on_bolt() and one.top_up.cuts == other.top_up.cuts
}

// Works out each cut's stage from the ticket's words alone.
fn stages_by_hand(job: Job) -> List<Stage> {
  var stages = List<Stage>(), counted = Set<Text>()
  for tick in job.ticks {
    shape = tick.piece.shape
    is_spoiled = job.flaws.any(flaw => {
      end = tick.along + shape.length - if flaw.is_visible { 0 } else { shape.hem }
      flaw.along < end
        and tick.along < flaw.along + flaw.length
        and flaw.across < tick.across + shape.width
        and tick.across < flaw.across + flaw.width
    })

    mark = tick.piece.mark()
    stages.push(if is_spoiled { :spoiled } else if counted.has(mark) { :spare } else { :cut })
    if not is_spoiled { counted.add(mark) }
  }

  stages
}

test "through a day of ticking and pinning, each piece is cut, planned or missing just once" {
  set_time_limit(120s)
  seed = each(0..24)
  var rng = random.new(u64(seed)), job = wardrobe_job(seed), progress = progress_of(job)
  for _ in 0..12 {
    (step, planned) = (rng.below(7), progress.planned())
    is_tick = step < 3 and not planned.is_empty()
    if is_tick {
      job = job.with_tick(Tick.of(planned[rng.below(planned.size)]))
    } else if step == 3 and not job.ticks.is_empty() {
      job = job.without_tick(job.ticks[rng.below(job.ticks.size)])
    } else if step == 4 and not job.flaws.is_empty() {
      job = edited(job, it => _ = it.flaws.pop())
    } else {
      along = (job.ticks.last()?.along else 0) + rng.below(200)
      flaw = Flaw { ..job.new_flaw(step == 5), along, width: 100 }
      job = edited(job, it => it.flaws.push(flaw))
    }

    next = progress_of(job)
    if is_tick {
      expect next.bolt == progress.bolt and next.top_up == progress.top_up
    }

    progress = next

    laid = progress.on_bolt()
    expect laid[..job.ticks.size].map(it => it.stage) == stages_by_hand(job)
    expect laid[..job.ticks.size].map(it => it.tick()) == job.ticks
    expect are_apart(laid.map(it => it.tick()))
    placed = laid.filter(it => it.stage is :cut | :planned).map(it => it.cut.piece)
    expect (placed + progress.bolt.missing).sorted_by(piece => (piece.line, piece.number))
      == pieces_of(job.panels)
  }
}

test "the ticks that came after the plan can go in any order, and no piece moves" {
  set_time_limit(120s)
  seed = each(0..24)
  var rng = random.new(u64(seed)), job = wardrobe_job(seed)

  // A third of the jobs have cuts that are older than the plan.
  if seed % 3 == 0 { job = with_every_other_tick(job).planned_afresh() }
  (begun, before) = (copy job, progress_of(job))
  var recent = before.planned().map(Tick.of)
  for tick in recent { job = job.with_tick(tick) }
  rng.shuffle(edit recent)
  for tick in recent {
    job = job.without_tick(tick)
    after = progress_of(job)
    expect after.bolt == before.bolt and after.top_up == before.top_up
  }

  expect job == begun
}

test "a job that's too large to search again keeps to the plan that it was cut from" {
  set_time_limit(120s)
  job = Job {
    cloth: Cloth { length: 8000, width: 400 },
    panels: List.filled_by(40, i => Panel {
      name: "Skirt",
      shape: Shape { length: 60 + 3 * i, width: 70 - i, hem: 10 },
      quantity: 8,
    }),
  }

  expect search.is_slow_to_search(job.cloth, pieces_of(job.panels)[3..])
  plans = plans_for(job)
  progress = Progress(plans, plans.actual.bolt.cuts[..3].map(Tick.of))
  expect progress.bolt.cuts == plans.actual.bolt.cuts
}
