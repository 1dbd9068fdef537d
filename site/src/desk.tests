import json
import test_tabs { css }
import ./helpers { cloaks, enter, measured, messages, open_with, snag }

with test_tabs

const snagged = Job { ..cloaks, flaws: [snag(1, 110)] }

test "no kind of edit is saved over a job that this tab hasn't shown" {
  set_time_limit(120s)
  control = each("Unpin", "Length cm", "Name of A", "Remove A", "Undo", "Redo", "Replace")
  tab = open_with(snagged)
  for key in ["right", "right", "ctrl+z"] { tab.press_in("Flaw 1", key) }
  tab.click("Panels")
  if control == "Replace" { tab.click("New bolt") }

  theirs = json.encode(snagged.with_flaw(snag(2, 500)))
  tab.store(:local, "job", theirs, is_heard: false)
  if control is "Length cm" | "Name of A" {
    enter(tab, [(control, "7")])
  } else {
    tab.click(control)
  }

  expect tab.stored(:local, "job") == theirs
  expect tab.count(css("#bolt .flaw")) == 2 and tab.is_disabled("Undo") and tab.is_disabled("Redo")
  expect tab.is_visible("Another tab had changed this bolt. Check it, and make your change again.")
}

test "edits can be made and undone when the browser has no room to save them" {
  tab = open_with(snagged)
  tab.set_storage_full(true)
  for key in ["right", "right", "right", "ctrl+z"] { tab.press_in("Flaw 1", key) }
  expect measured(tab, "#bolt", ".flaw") == [[112, 40, 10, 5]]
  expect messages(tab) == ["Your changes couldn't be saved on this device. Dismiss"]
}

test "the example can be edited when what was saved can't be read" {
  tab = open_with(snagged)
  tab.store(:local, "job", "nonsense")
  tab.reload()
  tab.press_in("Flaw 1", "delete")
  expect tab.count(css("#bolt .flaw")) == 4 and messages(tab) == []
}
