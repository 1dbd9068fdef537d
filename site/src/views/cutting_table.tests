import test_tabs { BrowserTab, css, wait }
import ../helpers { figures, open_on_screen, plain_job }

with test_tabs

// Touches whatever is at this point of the window.
fn touch(tab: BrowserTab, x: F64, y: F64) {
  page = tab.bounding_box(css("html"))
  tab.finger_down(css("html"), x - page.x, y - page.y)
}

// A test's page doesn't glide after a flick, so the wheel keeps it going.
fn glide(tab: BrowserTab, over: Str, x: F64, y: F64) {
  for _ in 0..5 {
    wait(50ms)
    tab.scroll_by(css(over), x, y)
  }
}

test "a touch that stops the cloth or the page pins nothing, and a tap at rest pins one flaw" {
  set_time_limit(120s)
  (x, y) = each((40.0, 0.0), (0.0, 10.0))
  tab = open_on_screen(plain_job(5000, [(200, 140, 25)]), 390, 844, is_touch: true)
  before = tab.bounding_box(css("#bolt"))
  glide(tab, "#worktop", x, y)
  bolt = tab.bounding_box(css("#bolt"))
  expect bolt != before

  touch(tab, 200.0, bolt.y + 60.0)
  tab.finger_up()
  expect tab.count(css("#bolt .flaw")) == 0 and figures(tab) == ["25 of 25", "0.00 m", "0.00 m"]

  wait(1s)
  touch(tab, 200.0, bolt.y + 60.0)
  tab.finger_up()
  expect tab.count(css("#bolt .flaw")) == 1
}
