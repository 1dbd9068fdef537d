// The job that's open, and all that follows from it.
import storage
import extra/undo
import widgets/toasts
import ./refusals
import ./rules/comparison { SoundBolt }
import ./rules/example { example_job }
import ./rules/flaw { Flaw }
import ./rules/job { Job }
import ./rules/line_change { LineChange }
import ./rules/loss { Loss }
import ./rules/panel { pieces_of }
import ./rules/planned_job { PlannedJob }
import ./rules/progress { Progress }
import ./rules/tick { Tick }

var history = undo.History<Job>.new()
var selected_number: Int? = none

// Undo would erase what another tab has done, so its changes clear the history.
live store = storage.slot("job", example_job, on.outside_change: @history.clear())

pub live job = @store.value
pub live is_unreadable = @store.is_unreadable
pub live is_example = @job == example_job
pub live cloth = @job.cloth
pub live flaws = @job.flaws
pub live panels = @job.panels

// Each step in planned_job.stet is a value of its own, so that it runs no more often than it must.
live pieces = pieces_of(@panels)
live sound_bolt = SoundBolt(@cloth, @pieces)
pub live plans = @sound_bolt.compared_with(@flaws)
live planned_around = @job.planned_around()
live as_planned = Progress(@plans, @planned_around)
live planned = PlannedJob(@job, @plans, @as_planned)

pub live loss = Loss(@plans)
pub live progress = @planned.progress
pub live layout = @progress.bolt

// The proofs are about whatever the rules are given. This checks, after each event of every page
// test, that they're given the job that's open.
tested claim @layout.cloth == @job.cloth
  and @layout.flaws == @job.flaws
  and @layout.required == pieces_of(@job.panels)
  and @progress.ticks == @job.ticks

pub live selected: Flaw? = @flaws.first_where(flaw => flaw.number == @selected_number)
pub live can_undo = @history.can_undo()
pub live can_redo = @history.can_redo()

// Every edit comes through here, and is one step to undo.
pub fn save(next: Job) {
  if next == @job { return }
  @history.record(@job)
  write(next)
}

// A frozen tab misses what the others save. Its edit would erase that, and can't be made on top of
// it either, since its lines and pins may no longer be the same ones.
fn write(next: Job) {
  shown = copy @job
  was_current = @store.change(saved => {
    if saved != shown { return false }
    saved = next
    true
  })

  if was_current {
    refusals.forget_unpinned(shown.flaws, next.flaws)
    refusals.follow_lines(LineChange.between(shown, next))
  } else {
    toasts.show(
      "Another tab had changed this bolt. Check it, and make your change again.",
      kind: :error,
    )
  }
}

pub fn change(make_change: fn(edit Job)) {
  var draft = @job.uncut()
  make_change(edit draft)
  next = @job.changed_to(draft) catch obstacle {
    toasts.show(obstacle.message(), kind: :error, duration: 10s)
    return
  }

  save(next)
}

pub fn tick_off(tick: Tick) { save(@planned.job.with_tick(tick)) }

pub fn untick(tick: Tick) { save(@planned.job.without_tick(tick)) }

pub fn step_back() {
  var earlier = copy @job
  if @history.undo(edit earlier) { write(earlier) }
}

pub fn step_forward() {
  var later = copy @job
  if @history.redo(edit later) { write(later) }
}

pub fn select(number: Int?) { @selected_number = number }

// Adds or updates a flaw, and selects it.
pub fn pin(flaw: Flaw) {
  change(job => job = job.with_flaw(flaw))
  select(flaw.number)
}

pub fn unpin(number: Int) { change(job => job = job.without_flaw(number)) }
