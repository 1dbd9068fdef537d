// What the rules' tests share.
import ./cloth { Cloth, Repeat }
import ./comparison { Comparison, SoundBolt }
import ./flaw { Flaw }
import ./job { Job }
import ./layout { Layout }
import ./panel { Panel, Piece, Shape, pieces_of }
import ./progress { Progress }

// Plans a job as the desk does.
pub fn plans_on(bolt: Cloth, flaws: [Flaw], pieces: [Piece]) -> Comparison {
  SoundBolt(bolt, pieces).compared_with(flaws)
}

pub fn plans_for(job: Job) -> Comparison { plans_on(job.cloth, job.flaws, pieces_of(job.panels)) }

// Plans what's left of a job as the desk does.
pub fn progress_of(job: Job) -> Progress {
  planned = Progress(plans_for(job), job.planned_around())
  planned.with_ticks(job.ticked_since()) else panic("a tick isn't in the plan")
}

// Makes an edit as the desk does.
pub fn edited(job: Job, change: fn(edit Job)) -> Job {
  var draft = job.uncut()
  change(edit draft)
  job.changed_to(draft)
}

// Asks the layout at every point in turn.
pub fn first_place_taken(layout: Layout, piece: Piece) -> (Int, Int)? {
  var tried = copy layout
  for along in 0..layout.cloth.length {
    for across in 0..layout.cloth.width {
      if tried.place(piece, along, across) { return (along, across) }
    }
  }

  none
}
