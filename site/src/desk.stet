// The job that's open, and all that follows from it.
import storage
import ./rules/example { example_job }
import ./rules/loss { Loss }
import ./rules/panel { pieces_of }
import ./rules/plan { Plan, compare }
import ./rules/search { lay_out }

live store = storage.slot("job", example_job)

pub live job = @store.value
pub live cloth = @job.cloth
pub live flaws = @job.flaws
pub live panels = @job.panels

// The flawless plan is a value of its own, so that moving a pin doesn't search for it again.
live pieces = pieces_of(@panels)
live flawless = Plan(lay_out(@cloth, [], @pieces))

pub live plans = compare(@flawless, @flaws)
pub live layout = @plans.actual.bolt
pub live loss = Loss(@plans)
