// What can be done to the job as a whole.
import browser
import icons { Icon }
import json
import uploads
import widgets/dialog
import widgets/toasts
import ../desk
import ../refusals
import ../rules/example { blank_job }
import ../rules/job { Job }
import ./sheets

pub view Toolbar() {
  <div class="row toolbar">
    <button class="ghost" disabled={not desk.can_undo} on.click={desk.step_back()}>
      <Icon name={icons.undo_2}/>"Undo"
    </button>
    <button class="ghost" disabled={not desk.can_redo} on.click={desk.step_forward()}>
      <Icon name={icons.redo_2}/>"Redo"
    </button>
    <uploads.FileButton
      class="ghost"
      accept=".json"
      multiple={false}
      on.files={for file in value { open_file(file) }}
    >
      <Icon name={icons.folder_open}/>"Open"
    </uploads.FileButton>
    <button class="ghost" on.click={download()}><Icon name={icons.download}/>"Save"</button>
    <button class="primary" on.click={switch_to(blank_job, :cloth)}>"New bolt"</button>
  </div>
}

fn download() {
  Files.download(File([json.encode(desk.job)], "{desk.job.order.title()}.json"))
}

action open_file(file: File) {
  queue if running

  if await Files.read_text(file) is some(text) and Job.from_file(text) is some(job) {
    switch_to(job, :flaws)
  } else {
    toasts.show("That file isn't a saved bolt, so nothing was changed.", kind: :error)
  }
}

// Undo would bring the old job back, but not after a reload, so this asks first.
action switch_to(job: Job, sheet: sheets.Sheet) {
  skip if running

  if not desk.is_example and desk.job != blank_job {
    detail = "This page holds one bolt at a time. To keep this one, save it to a file first."
    if not await dialog.confirm("Replace this bolt?", detail: detail, accept: "Replace") { return }
  }

  desk.save(job)
  desk.select(none)
  refusals.forget_all()
  sheets.show(sheet)
}
