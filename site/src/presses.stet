// Tells a press that's meant for the cloth from one that only happens to land on it.
import browser

// In milliseconds. Toward the end of a glide, the cloth only moves a pixel now and then.
const time_to_settle = 300.0

var scrolled_at: F64? = none
var has_been_touched = false

// Whether the latest press landed on the cloth without being meant for it.
pub var is_stray = false

// These listeners hear each event before the cloth does.
task watch {
  window.on_scroll(event => @scrolled_at = event.time_stamp, capture: true)
  window.on_pointerdown(event => judge(event), capture: true)

  await until false
}

// A page that has been pinched larger glides about without the window's scrolling. This waits for a
// touch, since a test that asks for the viewport can't run in the quicker, simulated browser.
task watch_pinched_page {
  run while @has_been_touched

  viewport = window.visual_viewport else return
  viewport.on_scroll(event => @scrolled_at = event.time_stamp)
  await until false
}

fn judge(event: browser.PointerEvent) {
  is_touch = event.pointer_type != "mouse"
  if is_touch { @has_been_touched = true }

  is_on_cloth = event.target_element?.closest("#bolt") is not none
  is_scrolling = @scrolled_at is some(time) and event.time_stamp - time < time_to_settle
  @is_stray = is_on_cloth and is_touch and is_scrolling
}
