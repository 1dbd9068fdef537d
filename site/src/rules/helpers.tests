// What the rules' tests share.
import random
import ./cloth { Cloth, Repeat }
import ./flaw { Flaw }
import ./job { Job }
import ./layout { Layout }
import ./panel { Panel, Piece, Shape, pieces_of }
import ./plan { Comparison, SoundBolt }
import ./progress { Progress }

// The pieces are scattered, so there are gaps between and beside them, as well as after them.
pub fn scattered(seed: Int) -> Layout {
  var rng = random.new(u64(seed))
  small = Cloth {
    length: 8 + rng.below(16),
    width: 2 + rng.below(5),
    along: Repeat { step: 1 + rng.below(4), first: rng.below(5) },
    across: Repeat { step: 1 + rng.below(3), first: rng.below(2) },
  }

  flaws = List.filled_by(1 + rng.below(3), number => Flaw {
    number,
    is_visible: rng.below(2) == 0,
    along: rng.below(small.length + 1),
    across: rng.below(small.width + 1),
    length: 1 + rng.below(if number == 2 { 20 } else { 2 }),
    width: 1 + rng.below(2),
  })

  wanted = List.filled_by(1 + rng.below(4), line => Piece {
    line,
    number: 1,
    shape: Shape { length: 3 + rng.below(4), width: 1 + rng.below(4), hem: rng.below(3) },
  })

  var bolt = Layout(small, flaws, wanted)
  for piece in wanted {
    for _ in 0..20 {
      _ = bolt.place(piece, rng.below(small.length), rng.below(small.width))
    }
  }

  bolt
}

// A job of a real size, which is often too large to search fully, on a bolt that's often too short.
pub fn wardrobe_job(seed: Int) -> Job {
  var rng = random.new(u64(seed))
  bolt = Cloth {
    length: 300 + rng.below(1200),
    width: 110 + rng.below(41),
    along: Repeat { step: 10 + rng.below(50), first: rng.below(40) },
    across: Repeat {
      step: if rng.below(2) == 0 { 1 } else { 5 + rng.below(30) },
      first: rng.below(3) * 4,
    },
  }

  panels = List.filled_by(2 + rng.below(4), _ => Panel {
    name: "Skirt",
    shape: Shape { length: 60 + rng.below(170), width: 25 + rng.below(100), hem: rng.below(15) },
    quantity: 1 + rng.below(5),
  })

  flaws = List.filled_by(1 + rng.below(8), i => Flaw {
    number: i + 1,
    is_visible: rng.below(3) > 0,
    along: rng.below(bolt.length),
    across: rng.below(bolt.width),
    length: 1 + rng.below(if i == 4 { 200 } else { 10 }),
    width: 1 + rng.below(10),
  })

  Job { cloth: bolt, flaws, panels }
}

// Plans a job as the desk does.
pub fn plans_on(bolt: Cloth, flaws: [Flaw], pieces: [Piece]) -> Comparison {
  SoundBolt(bolt, pieces).with_flaws(flaws)
}

pub fn plans_for(job: Job) -> Comparison { plans_on(job.cloth, job.flaws, pieces_of(job.panels)) }

// Plans what's left of a job as the desk does.
pub fn progress_of(job: Job) -> Progress {
  planned = Progress(plans_for(job), job.planned_around())
  planned.with_ticks(job.ticked_since()) else panic("a tick isn't in the plan")
}

// Makes an edit as the desk does.
pub fn edited(job: Job, change: fn(edit Job)) -> Job {
  var draft = job.uncut()
  change(edit draft)
  job.changed_to(draft)
}

// Asks the layout at every point in turn.
pub fn first_place_taken(layout: Layout, piece: Piece) -> (Int, Int)? {
  var tried = copy layout
  for along in 0..layout.cloth.length {
    for across in 0..layout.cloth.width {
      if tried.place(piece, along, across) { return (along, across) }
    }
  }

  none
}
