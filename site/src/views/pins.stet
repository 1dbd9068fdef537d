// The main drawing, where flaws are pinned, moved and resized.
import ../desk
import ../presses
import ../rules/flaw { Flaw }
import ../rules/gesture { Gesture, Grip, Point, moved }
import ../rules/units { metres }
import ./drawing { Drawing, Over }

// A hand shakes a little as it clicks, so a press isn't a drag until it has gone this many pixels.
const drag_threshold = 4.0

data Press { pointer: Int, x: F64, y: F64, gesture: Gesture }

pub view PinnedBolt(pins_visible: Bool) {
  var press: Press? = none

  // A pin hears a press just before the cloth under it does, and says here what was taken hold of.
  var gripped: (Grip, Flaw)? = none

  live laid = desk.progress.on_bolt()
  live held = @press?.gesture.outcome(desk.cloth)
  live shown = if @held is some(held) { desk.job.with_flaw(held).flaws } else { desk.flaws }

  fn begin(event: PointerEvent) {
    (grip, flaw) = @gripped.take() else (Grip.mark, desk.job.new_flaw(pins_visible))

    // On a Mac, Control and a click opens a menu. A second finger leaves the first one's drag
    // alone.
    if event.button != 0 or event.ctrl or presses.is_stray { return }
    if @press is some(press) and press.pointer != event.id { return }
    gesture = Gesture { grip, flaw, from: point_of(event) }
    @press = Press { pointer: event.id, x: event.x, y: event.y, gesture }
  }

  // The focus stays where the first half of a double click put it.
  fn drop_if_stray(event: PointerEvent) {
    if not presses.is_stray { return }
    @press = none
    event.prevent_default()
  }

  fn follow(event: PointerEvent) {
    if edit @press is some(press) and press.pointer == event.id {
      has_moved = max((event.x - press.x).abs(), (event.y - press.y).abs()) >= drag_threshold
      if has_moved or press.gesture.to is not none { press.gesture.to = point_of(event) }
    }
  }

  fn finish(event: PointerEvent) {
    if @press?.pointer != event.id { return }
    flaw = @held else return
    @press = none
    desk.pin(flaw)
    Window.focus("pin-{flaw.number}")
  }

  // A gesture began from the job as it was then, so Undo or another tab's change cancels it.
  task cancel_on_change {
    restart on desk.job

    @press = none
  }

  task cancel_on_escape {
    run while @press is not none

    await Window.wait_for_key("Escape")
    @press = none
  }

  <Drawing
    id="bolt"
    cloth={desk.cloth}
    shown={desk.cloth.area()}
    pieces={@laid}
    on.pointerdown={begin(event)}
    on.mousedown={drop_if_stray(event)}
    on.pointermove={follow(event)}
    on.pointerup={finish(event)}
    on.pointercancel={@press = none}
  >
    for flaw in @shown { <Pin flaw={flaw} on.grip={@gripped = (value, flaw)}/> }
  </Drawing>
}

fn point_of(event: PointerEvent) -> Point {
  scale = F64(desk.cloth.length) / event.width
  Point { along: whole(event.x * scale), across: whole(event.y * scale) }
}

fn whole(centimetres: F64) -> Int { centimetres.floor().to_int_clamped(-100_000, 100_000) }

view Pin(flaw: Flaw, on.grip: Grip) {
  live is_selected = desk.selected?.number == flaw.number

  area = desk.cloth.part_of(flaw.area()) else return

  <Over
    area={area}
    shown={desk.cloth.area()}
    class="flaw"
    class.minor={not flaw.is_visible}
    class.selected={@is_selected}
    on.pointerdown={if event.target_is_self { on.grip(:move) }}
  >
    <button
      id="pin-{flaw.number}"
      class="pin"
      aria-label="Flaw {flaw.number}"
      aria-pressed={@is_selected}
      title="{flaw.kind.label} at {metres(flaw.along)}"
      on.pointerdown={on.grip(:move)}
      on.click={if not presses.is_stray_click(event) { desk.select(flaw.number) }}
      on.keydown={press_key(flaw, event)}
    >
      "{flaw.number}"
    </button>
    if @is_selected {
      <span class="handle" on.pointerdown={on.grip(:resize)}></span>
    }
  </Over>
}

fn press_key(flaw: Flaw, event: KeyEvent) {
  if event.alt or event.ctrl or event.meta { return }
  step = if event.shift { 10 } else { 1 }
  match event.key {
    "ArrowLeft" => desk.pin(moved(flaw, -step, 0, desk.cloth))
    "ArrowRight" => desk.pin(moved(flaw, step, 0, desk.cloth))
    "ArrowUp" => desk.pin(moved(flaw, 0, -step, desk.cloth))
    "ArrowDown" => desk.pin(moved(flaw, 0, step, desk.cloth))
    "Delete" | "Backspace" => desk.unpin(flaw.number)
    "Escape" => desk.select(none)
    else => return
  }

  event.prevent_default()
}
