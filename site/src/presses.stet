// Tells a press that's meant for the cloth from one that only happens to land on it.
import browser

// Toward the end of a glide, the cloth only moves a pixel now and then.
const time_to_settle = 300ms

var has_been_touched = false

// Whether the latest press landed on the cloth without being meant for it.
pub var is_stray = false

// These listeners hear each event before the cloth does.
task watch {
  window.on_scroll(_ => settle(), capture: true)
  window.on_pointerdown(event => land(event), capture: true)

  await until false
}

// A page that has been pinched larger glides about without the window's scrolling. This waits for a
// touch, since a test that asks for the viewport can't run in the quicker, simulated browser.
task watch_pinched_page {
  run while @has_been_touched

  viewport = window.visual_viewport else return
  viewport.on_scroll(_ => settle())
  await until false
}

fn land(event: browser.PointerEvent) {
  is_touch = event.pointer_type != "mouse"
  if is_touch { @has_been_touched = true }

  is_on_cloth = event.target_element?.closest("#bolt") is not none
  @is_stray = is_on_cloth and is_touch and settle.running
}

action settle() {
  restart if running

  await listen_for(time_to_settle)
}

// A slow plan may keep the page from hearing a touch until the time is up. It's heard by the next
// frame.
fn listen_for(time: Duration) {
  await sleep(time)
  _ = await Window.next_frame()
}
