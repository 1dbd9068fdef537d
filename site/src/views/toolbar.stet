// What can be done to the job as a whole.
import icons { Icon }
import ../desk

pub view Toolbar() {
  <div class="row toolbar">
    <button class="ghost" disabled={not desk.can_undo} on.click={desk.step_back()}>
      <Icon name={icons.undo_2}/>"Undo"
    </button>
    <button class="ghost" disabled={not desk.can_redo} on.click={desk.step_forward()}>
      <Icon name={icons.redo_2}/>"Redo"
    </button>
  </div>
}
