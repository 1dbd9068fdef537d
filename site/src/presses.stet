// Tells a press that's meant from one that only happens to land somewhere, such as the second half
// of a double click, or a touch that stops the cloth from scrolling.
import browser

// Toward the end of a glide, the cloth only moves a pixel now and then.
const time_to_settle = 300ms

const double_tap_time = 500ms

// About a fingertip's width, in pixels.
const double_tap_reach = 40.0

type Landing = off_cloth | on_cloth | stray

var latest = Landing.off_cloth
var previous = Landing.off_cloth
var has_been_touched = false
var is_cursor_held = false

// Where the pointer was lifted, for as long as a tap there would make a double one.
var just_lifted_at: (F64, F64)? = none

// Whether the latest press landed on the cloth without being meant for it. For a mouse, that isn't
// known until its `mousedown`, which comes just after its `pointerdown`.
pub live is_stray = @latest == :stray

// A click that comes from the keyboard has a count of 0. It had no press, so it's never stray.
pub fn is_stray_click(click: PointerEvent) -> Bool { @is_stray and click.click_count > 0 }

// A control should ignore this if its first half may have moved another control under the pointer.
pub fn is_second_half(click: PointerEvent) -> Bool { click.click_count > 1 }

// Keeps the rest of this double click from moving the cursor, wherever it lands.
pub fn hold_cursor() { @is_cursor_held = true }

// These listeners hear each event before the cloth does.
task watch {
  window.on_scroll(_ => settle(), capture: true)
  window.on_pointerdown(event => land(event), capture: true)
  window.on_mousedown(event => count_click(event), capture: true)
  window.on_pointerup(event => lift(event.client_x, event.client_y), capture: true)

  await until false
}

// A page that has been pinched larger glides about without the window's scrolling. This waits for a
// touch, since a test that asks for the viewport can't run in the quicker, simulated browser.
task watch_pinched_page {
  run while @has_been_touched

  viewport = window.visual_viewport else return
  viewport.on_scroll(_ => settle())
  await until false
}

fn land(event: browser.PointerEvent) {
  @previous = @latest
  @latest = if event.target_element?.closest("#bolt") is none { :off_cloth } else { :on_cloth }
  if event.pointer_type == "mouse" { return }

  @has_been_touched = true
  if @latest == :on_cloth and settle.running { @latest = :stray }

  // The browser counts a mouse's clicks, but doesn't count a tap until it's over.
  (x, y) = @just_lifted_at else return
  distance = max((event.client_x - x).abs(), (event.client_y - y).abs())
  if distance < double_tap_reach { follow_first_half() }
}

// `detail` is the number of clicks in a row.
fn count_click(event: MouseEvent) {
  if event.detail <= 1 {
    @is_cursor_held = false
    return
  }

  follow_first_half()
  if @is_cursor_held { event.prevent_default() }
}

// The second half of a double press is only meant for the cloth if the first was.
fn follow_first_half() {
  if @latest == :on_cloth and @previous != :on_cloth { @latest = :stray }
}

action settle() {
  restart if running

  await listen_for(time_to_settle)
}

action lift(x: F64, y: F64) {
  restart if running

  @just_lifted_at = (x, y)
  await listen_for(double_tap_time)
  @just_lifted_at = none
}

// A slow plan may keep the page from hearing a touch until the time is up. It's heard by the next
// frame.
fn listen_for(time: Duration) {
  await sleep(time)
  _ = await Window.next_frame()
}
