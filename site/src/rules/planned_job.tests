import ./cloth { Distance }
import ./helpers { planned_with, plans_for }
import ./panel { pieces_of }
import ./samples { cloaks }
import ./tick { Tick }

fn second_cloak_cut_at(along: Distance) -> Job {
  cloaks.with_tick(Tick { piece: pieces_of(cloaks.panels)[1], along, across: 0 })
}

fn starts(progress: Progress) -> List<(Text, Int)> {
  progress.bolt.cuts.map(cut => (cut.piece.mark(), cut.area.along)).sorted()
}

test "a tick that's in the plan leaves the job and the plan as they are" {
  job = second_cloak_cut_at(300)
  planned = planned_with(job, plans_for(job))
  expect planned.job == job
  expect starts(planned.progress) == [("A1", 0), ("A2", 300), ("A3", 600)]
}

test "a tick that isn't in the plan is planned around, and the job then says so" {
  job = second_cloak_cut_at(50)
  planned = planned_with(job, plans_for(job))
  expect planned.job.planned_around() == job.ticks
  expect starts(planned.progress) == [("A1", 350), ("A2", 50), ("A3", 650)]
  expect planned_with(planned.job, plans_for(job)) == planned
}
