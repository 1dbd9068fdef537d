import json
import test_tabs { BrowserTab, css, open_blank_tab }
import ../helpers { figures, measured, open_with, verdict }
import ../rules/example { example_job }
import ../rules/samples { cloaks, snag, snagged_cloaks }

with test_tabs

// Points at the middle of a square centimetre of the cloaks' bolt.
fn point(tab: BrowserTab, along: F64, across: F64) {
  scale = tab.bounding_box(css("#bolt")).width / 1000.0
  tab.point_at(css("#bolt"), (along + 0.5) * scale, (across + 0.5) * scale)
}

fn flaws_drawn(tab: BrowserTab) -> List<List<Int>> { measured(tab, "#bolt", ".flaw") }

test "a click pins a flaw, the panels move past it, and it's still there after a reload" {
  tab = open_with(cloaks)
  point(tab, 60.0, 30.0)
  tab.pointer_down()
  tab.pointer_up()
  expect figures(tab) == ["3 of 3", "1.00 m", "1.00 m"]
  tab.reload()
  expect flaws_drawn(tab) == [[59, 29, 3, 3]]
}

test "a minor flaw that's dragged out inside a hem costs nothing" {
  tab = open_with(cloaks)
  tab.click("Pin minor flaws")
  point(tab, 285.0, 50.0)
  tab.pointer_down()
  point(tab, 266.0, 11.0)
  tab.pointer_up()
  expect flaws_drawn(tab) == [[266, 11, 20, 40]]
  expect tab.count(css("#bolt .flaw.minor")) == 1
  expect figures(tab) == ["3 of 3", "0.00 m", "0.00 m"]
}

test "moving a flaw is one step to undo" {
  tab = open_with(snagged_cloaks)
  point(tab, 115.0, 42.0)
  tab.pointer_down()
  point(tab, 500.0, 42.0)
  point(tab, 955.0, 52.0)
  tab.pointer_up()
  expect flaws_drawn(tab) == [[950, 50, 10, 5]]
  tab.click("Undo")
  expect flaws_drawn(tab) == [[110, 40, 10, 5]] and tab.is_disabled("Undo")
  tab.click("Redo")
  expect figures(tab) == ["3 of 3", "0.00 m", "0.00 m"]
}

test "clicking a pin only selects it, and its handle then resizes it" {
  tab = open_with(snagged_cloaks)
  tab.click("Flaw 1")
  expect tab.is_disabled("Undo")
  scale = tab.bounding_box(css("#bolt")).width / 1000.0
  tab.point_at(css(".handle"), 5.0, 5.0)
  tab.pointer_down()
  tab.point_at(css(".handle"), 5.0 + 50.0 * scale, 5.0)
  tab.pointer_up()
  expect flaws_drawn(tab) == [[110, 40, 60, 5]]
}

test "Escape abandons a drag" {
  tab = open_with(cloaks)
  point(tab, 60.0, 30.0)
  tab.pointer_down()
  point(tab, 160.0, 40.0)
  expect flaws_drawn(tab).size == 1
  tab.press("escape")
  tab.pointer_up()
  expect flaws_drawn(tab).is_empty() and tab.is_disabled("Undo")
}

test "another tab's change cancels a drag, and can't be undone from here" {
  tab = open_with(snagged_cloaks)
  tab.press_in("Flaw 1", "right")
  point(tab, 115.0, 42.0)
  tab.pointer_down()
  point(tab, 500.0, 42.0)
  tab.store(:local, "job", json.encode(cloaks))
  tab.pointer_up()
  expect flaws_drawn(tab).is_empty() and tab.is_disabled("Undo")
}

test "a tab that slept through another's work doesn't erase it" {
  tab = open_with(snagged_cloaks)
  theirs = snagged_cloaks.with_flaw(snag(2, 500))
  tab.hide()
  tab.store(:local, "job", json.encode(theirs), is_heard: false)
  tab.show()
  tab.press_in("Flaw 1", "right")
  tab.reload()
  expect flaws_drawn(tab).has([500, 40, 10, 5])
}

test "a finger that scrolls pins nothing, and a tap pins one flaw" {
  tab = open_blank_tab()
  tab.add_touch_screen()
  tab.visit("/")
  tab.finger_down(css("#bolt"), 50.0, 50.0)
  tab.cancel_touch()
  expect flaws_drawn(tab).size == 5
  tab.finger_down(css("#bolt"), 50.0, 50.0)
  tab.finger_up()
  expect flaws_drawn(tab).size == 6
}

test "the keys move and remove a pin" {
  tab = open_with(snagged_cloaks)
  for key in ["shift+right", "left", "down", "down", "up"] { tab.press_in("Flaw 1", key) }
  expect flaws_drawn(tab) == [[119, 41, 10, 5]]
  tab.press("delete")
  expect flaws_drawn(tab).is_empty()
}

test "Backspace removes a pin and renumbers no other, and a new bolt then has nothing to claim" {
  tab = open_with(example_job)
  tab.press_in("Flaw 3", "backspace")
  expect tab.texts(css("#bolt .pin")) == ["1", "2", "4", "5"]
  expect verdict(tab)[..2] == ["8 of 9", "Missing: C6"]
  tab.click("Undo")
  expect figures(tab)[0] == "7 of 9"

  tab.click("New bolt")
  expect verdict(tab)[..2] == ["0 of 0", "No panels are listed yet"]
  expect verdict(tab)[5] == "Nothing to claim"
}

test "zooming keeps the middle in view, and pins still land under the pointer" {
  tab = open_with(cloaks)
  tab.resize(1440, 900)  // The whole bolt fits, so its middle is the table's.
  before = tab.bounding_box(css("#bolt"))
  tab.click("Zoom in")
  after = tab.bounding_box(css("#bolt"))
  expect (after.width - 2.0 * before.width).abs() < 1.0
  expect (after.x + after.width / 2.0 - before.x - before.width / 2.0).abs() < 30.0
  point(tab, 520.0, 30.0)
  tab.pointer_down()
  tab.pointer_up()
  expect flaws_drawn(tab) == [[519, 29, 3, 3]]
}

test "a double click pins one flaw, and a right click none" {
  tab = open_with(cloaks)
  tab.right_click(css("#bolt"))
  expect flaws_drawn(tab).is_empty()
  tab.double_click(css("#bolt"))
  expect flaws_drawn(tab).size == 1
}

test "a press on the cloth keeps a half-entered measure, and still pins its own flaw" {
  tab = open_with(snagged_cloaks)
  tab.click("Flaw 1")
  tab.type("Length cm", "25")
  point(tab, 600.0, 30.0)
  tab.pointer_down()
  tab.pointer_up()
  expect flaws_drawn(tab) == [[110, 40, 25, 5], [599, 29, 3, 3]]
}
