// Flaws Along the Bolt: plans costume panels around the flaws in a length of cloth.
import browser
import widgets/dialog
import widgets/shortcuts { Command }
import widgets/toasts
import ./desk
import ./typing
import ./views/cutting_table { CuttingTable }
import ./views/sheets { Sheets }
import ./views/toolbar { Toolbar }
import ./views/verdict { Verdict }

type Shortcut = undo | redo

const commands = [
  Command { id: Shortcut.undo, label: "Undo", keys: "mod+z" },
  Command { id: Shortcut.redo, label: "Redo", keys: "mod+shift+z" },
]

// A field is saved when the focus leaves it, which closing or reloading the page doesn't bring
// about.
task finish_entry_before_leaving {
  window.on_pagehide(_ => typing.leave_field())

  await until false
}

view Page() {
  var listener = shortcuts.Listener()

  fn press_key(event: KeyEvent) {
    // A field only keeps these keys for itself while something is half typed in it.
    key = KeyEvent { ..event, in_text_field: event.in_text_field and typing.is_half_typed }
    shortcut = @listener.press(key, commands) else return
    match shortcut {
      :undo => desk.step_back()
      :redo => desk.step_forward()
    }
  }

  <main on.keydown={press_key(event)}>
    <header class="masthead">
      <hgroup>
        <h1>"Flaws Along the Bolt"</h1>
        <p>"Pin the flaws, see which panels can still be cut, and claim the rest from the mill."</p>
      </hgroup>
      <Toolbar/>
    </header>
    if desk.is_unreadable {
      <p class="alert warning" role="alert">
        "The bolt that was saved here couldn't be read, so this is the example."
      </p>
    }
    <Verdict/>
    <CuttingTable/>
    <Sheets/>
    <dialog.ConfirmDialog/>
    <toasts.ToastList/>
  </main>
}
