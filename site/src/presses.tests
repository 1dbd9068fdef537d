import test_tabs { BoundingBox, BrowserTab, css, open_tab, wait }
import ./helpers { figures, open_with }
import ./rules/example { example_job }
import ./rules/flaw { Flaw }
import ./rules/job { Job }
import ./rules/samples { plain_job }

with test_tabs

// Touches whatever is at this point of the window, slides this far to the right, and lets go.
fn touch(tab: BrowserTab, x: F64, y: F64, slide: F64 = 0.0) {
  page = tab.bounding_box(css("html"))
  tab.finger_down(css("html"), x - page.x, y - page.y)
  if slide > 0.0 { tab.finger_move(css("html"), x + slide - page.x, y - page.y) }
  tab.finger_up()
}

// A test's page doesn't glide after a flick, so the wheel keeps it going.
fn glide(tab: BrowserTab, over: Str, x: F64, y: F64) {
  for _ in 0..5 {
    wait(50ms)
    tab.scroll_by(css(over), x, y)
  }
}

test "a touch that stops the cloth or the page pins nothing, and a tap at rest pins one flaw" {
  set_time_limit(120s)
  (x, y) = each((40.0, 0.0), (0.0, 10.0))
  tab = open_with(plain_job(5000, [(200, 140, 25)]), screen: (390, 844), is_touch: true)
  before = tab.bounding_box(css("#bolt"))
  glide(tab, "#worktop", x, y)
  bolt = tab.bounding_box(css("#bolt"))
  expect bolt != before

  touch(tab, 200.0, bolt.y + 60.0)
  expect tab.count(css("#bolt .flaw")) == 0 and figures(tab) == ["25 of 25", "0.00 m", "0.00 m"]

  wait(1s)
  touch(tab, 200.0, bolt.y + 60.0)
  expect tab.count(css("#bolt .flaw")) == 1
}

const stained = Job {
  ..plain_job(5000, [(200, 140, 3)]),
  flaws: [Flaw { number: 1, along: 200, across: 40, length: 60, width: 50 }],
}

// Every way that a finger can change a flaw.
type Stroke = tap_cloth | drag_flaw | drag_pin | drag_corner

fn make(tab: BrowserTab, stroke: Stroke) {
  box = tab.bounding_box(match stroke {
    :tap_cloth => css("#bolt .tissue", showing: "A1")
    :drag_flaw => css("#bolt .flaw")
    :drag_pin => css("#bolt .pin")
    :drag_corner => css("#bolt .handle")
  })

  (x, y) = (box.x + box.width - 10.0, box.y + box.height / 2.0)
  touch(tab, x, y, slide: if stroke == :tap_cloth { 0.0 } else { 30.0 })
}

test "whatever a finger does to the cloth, it counts just if the cloth was at rest" {
  set_time_limit(5m)
  stroke = each(Stroke.all)
  (x, y) = each((10.0, 0.0), (0.0, 10.0))
  tab = open_with(stained, screen: (390, 844), is_touch: true)
  tab.set_frame_rate(20)
  tab.click("Flaw 1")
  saved = tab.stored(:local, "job")

  // Toward the end of a glide, the cloth moves a pixel now and then.
  for pause in [0ms, 150ms] {
    wait(1s)
    glide(tab, "#worktop", x, y)
    wait(pause)
    make(tab, stroke)
    expect tab.stored(:local, "job") == saved
  }

  wait(1s)
  make(tab, stroke)
  expect tab.stored(:local, "job") != saved
}

const five_panels = plain_job(1000, [(200, 140, 5)])

test "a double click on Cancel or Replace pins nothing, and a single click then pins one flaw" {
  set_time_limit(120s)
  tab = open_with(five_panels, screen: (1280, 720))
  for (button, placed) in [("Cancel", "5 of 5"), ("Replace", "0 of 0")] {
    tab.click("New bolt")
    tab.double_click(button)
    expect tab.count(css("#bolt .flaw")) == 0 and figures(tab)[0] == placed
  }

  tab.click(css("#bolt"))
  expect tab.count(css("#bolt .flaw")) == 1
}

test "a double click on Pin it pins one flaw" {
  tab = open_with(five_panels, screen: (1366, 650))
  tab.click("Pin by measurement")
  tab.double_click("Pin it")
  expect tab.count(css("#bolt .flaw")) == 1
}

test "a double click on a pin in the list only goes to its flaw" {
  tab = open_with(example_job, screen: (1366, 650))
  saved = tab.stored(:local, "job")
  tab.scroll_by(css(".verdict"), 0.0, 2000.0)
  tab.double_click("Edit flaw 3")
  expect tab.stored(:local, "job") == saved and tab.count(css("#bolt .flaw")) == 5
  expect figures(tab)[2] == "1.92 m" and tab.is_focused("Flaw 3")
}

test "whatever uncovers the cloth, a double click or tap on it does just what a single one does" {
  set_time_limit(5m)
  (opener, button, height) = each(
    ("New bolt", "Cancel", 720),
    ("New bolt", "Replace", 720),
    ("Pin by measurement", "Cancel", 1100),
    ("Pin by measurement", "Pin it", 1100),
    ("Flaws", "Edit flaw 1", 720),
  )

  // The longer flaw covers the cloth, so a finger that slides would move it.
  (is_touch, length, slide) = each((false, 3, 0.0), (true, 3, 0.0), (true, 900, 30.0))
  flaw = Flaw { number: 1, along: 0, across: 0, length, width: 140 }
  tab = open_with(Job { ..five_panels, flaws: [flaw] }, screen: (1280, height), is_touch: is_touch)
  tab.set_frame_rate(20)
  for step in ["Zoom in", "Zoom in", opener] { tab.click(step) }
  tab.hover(button)
  box = tab.bounding_box(button)
  (x, y) = (box.x + box.width / 2.0, box.y + box.height / 2.0)
  if is_touch {
    tab.tap(button)

    // A finger comes back late, and a little to one side.
    wait(450ms)
    touch(tab, x + 12.0, y, slide: slide)
  } else {
    tab.double_click(button)
  }

  expect tab.bounding_box(css("#bolt")).overlaps(BoundingBox { x, y, width: 1.0, height: 1.0 })
  expected: List<Flaw> = match button {
    "Replace" => []
    "Pin it" => [flaw, Flaw { number: 2, along: 0, across: 0, length: 3, width: 3 }]
    else => [flaw]
  }

  expect Job.from_file(tab.stored(:local, "job") else "")?.flaws == expected
}

test "a double tap that begins on the cloth pins one flaw, and a quick tap elsewhere another" {
  tab = open_with(five_panels, screen: (1280, 720), is_touch: true)
  bolt = tab.bounding_box(css("#bolt"))
  tab.tap("Pin minor flaws")
  for (x, pinned) in [(300.0, 1), (300.0, 1), (330.0, 2)] {
    touch(tab, x, bolt.y + 60.0)
    expect tab.count(css("#bolt .flaw")) == pinned
  }
}

test "the keyboard can select a pin straight after a stray touch" {
  tab = open_with(stained, screen: (390, 844), is_touch: true)
  glide(tab, "#worktop", 10.0, 0.0)
  make(tab, :drag_pin)
  expect not tab.is_visible("Unpin")
  tab.press_in("Flaw 1", "enter")
  expect tab.is_visible("Unpin")
}

test "a double click takes away no more than one click does" {
  set_time_limit(120s)
  button = each("Remove A", "Remove B", "Remove C", "Unpin", "Done", "New bolt")
  (once, twice) = (open_tab("/"), open_tab("/", browser: "workroom"))
  for tab in [once, twice] {
    tab.click("Panels")
    tab.click("Flaw 2")
  }

  once.click(button)
  twice.double_click(button)
  expect twice.stored(:local, "job") == once.stored(:local, "job")
}
