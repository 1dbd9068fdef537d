// The way from a job to the plan that the page shows. There are four steps, and the first three
// search, so the desk keeps each one's answer until what it's given changes.
//
// 1. `SoundBolt` plans the pieces on the cloth with no flaws. Moving a pin keeps this.
// 2. `compared_with` plans them around the flaws, which gives the claim's two plans.
// 3. `Progress` plans around the cuts in `Job.planned_around`. Ticking a piece keeps all three.
// 4. `PlannedJob` ticks off the pieces that have been cut since.
import ./comparison { Comparison }
import ./job { Job }
import ./progress { Progress }

// `job` is the one to tick or untick, since it records just the cuts that `progress` was made
// around.
pub type PlannedJob { pub readonly job: Job, pub readonly progress: Progress }
  claim @progress.ticks == @job.ticks

pub fn PlannedJob.new(job: Job, plans: Comparison, as_planned: Progress) -> PlannedJob {
  require as_planned.ticks == job.planned_around()
  claim result.job.ticks == job.ticks and result.job.uncut() == job.uncut()

  if as_planned.with_ticks(job.ticked_since()) is some(progress) {
    return PlannedJob { job, progress }
  }

  // A tick is only missing from the plan if the job was changed by hand, or saved by a version with
  // another search. The uncut pieces are then planned afresh, around every cut.
  PlannedJob { job: job.planned_afresh(), progress: Progress(plans, job.ticks) }
}
