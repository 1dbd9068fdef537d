// What the rules' tests share.
import ./cloth { Cloth, Repeat }
import ./comparison { Comparison, SoundBolt }
import ./flaw { Flaw }
import ./job { Job }
import ./layout { Layout }
import ./letter { Letter }
import ./loss { Loss }
import ./panel { Panel, Piece, Shape, pieces_of }
import ./planned_job { PlannedJob }
import ./progress { Progress }

// The first two steps of planned_job.stet, which give the claim's plans.
pub fn plans_on(bolt: Cloth, flaws: [Flaw], pieces: [Piece]) -> Comparison {
  SoundBolt(bolt, pieces).compared_with(flaws)
}

pub fn plans_for(job: Job) -> Comparison { plans_on(job.cloth, job.flaws, pieces_of(job.panels)) }

// The other two steps.
pub fn planned_with(job: Job, plans: Comparison) -> PlannedJob {
  PlannedJob(job, plans, Progress(plans, job.planned_around()))
}

// The plan that the page shows for a job, whose latest ticks are expected to be in that plan.
pub fn progress_of(job: Job) -> Progress {
  planned = planned_with(job, plans_for(job))
  expect planned.job == job
  planned.progress
}

pub fn letter_for(job: Job) -> Letter {
  plans = plans_for(job)
  Letter(job, plans, Loss(plans), planned_with(job, plans).progress, "1 March")
}

// Makes an edit as the desk does.
pub fn edited(job: Job, change: fn(edit Job)) -> Job {
  var draft = job.uncut()
  change(edit draft)
  job.changed_to(draft)
}

// Asks the layout at every point in turn.
pub fn first_place_taken(layout: Layout, piece: Piece) -> (Int, Int)? {
  var tried = copy layout
  for along in 0..layout.cloth.length {
    for across in 0..layout.cloth.width {
      if tried.place(piece, along, across) { return (along, across) }
    }
  }

  none
}
