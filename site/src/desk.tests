import json
import test_tabs { BrowserTab, css, open_tab }
import ./helpers { boxes_of, enter, figures, measured, messages, open_with, tick, ticked }
import ./rules/samples { cloaks, snag, snagged_cloaks }

with test_tabs

test "no kind of edit is saved over a job that this tab hasn't shown" {
  set_time_limit(120s)
  control = each("Unpin", "Length cm", "Name of A", "Copy A", "Remove A", "Undo", "Redo", "Replace")
  tab = open_with(snagged_cloaks)
  for key in ["right", "right", "ctrl+z"] { tab.press_in("Flaw 1", key) }
  tab.click("Panels")
  if control == "Replace" { tab.click("New bolt") }

  theirs = json.encode(snagged_cloaks.with_flaw(snag(2, 500)))
  tab.store(:local, "job", theirs, is_heard: false)
  if control is "Length cm" | "Name of A" {
    enter(tab, [(control, "7")])
  } else {
    tab.click(control)
  }

  expect tab.stored(:local, "job") == theirs
  expect tab.count(css("#bolt .flaw")) == 2 and tab.is_disabled("Undo") and tab.is_disabled("Redo")
  expect tab.is_visible("Another tab had changed this bolt. Check it, and make your change again.")
}

test "edits can be made and undone when the browser has no room to save them" {
  tab = open_with(snagged_cloaks)
  tab.set_storage_full(true)
  for key in ["right", "right", "right", "ctrl+z"] { tab.press_in("Flaw 1", key) }
  expect measured(tab, "#bolt", ".flaw") == [[112, 40, 10, 5]]
  expect messages(tab) == ["Your changes couldn't be saved on this device. Dismiss"]
}

test "the example can be edited when what was saved can't be read" {
  tab = open_with(snagged_cloaks)
  tab.store(:local, "job", "nonsense")
  tab.reload()
  tab.press_in("Flaw 1", "delete")
  expect tab.count(css("#bolt .flaw")) == 4 and messages(tab) == []
}

test "a tick isn't saved over another tab's" {
  tab = open_with(cloaks, at: "Cutting list")
  other = open_tab("/")
  tick(other, ["A1"])
  theirs = other.stored(:local, "job") else ""
  tab.store(:local, "job", json.encode(cloaks))
  tab.store(:local, "job", theirs, is_heard: false)
  tick(tab, ["A2"])
  expect tab.stored(:local, "job") == theirs
  expect boxes_of(tab)[..2] == ["[x] A1 at 0.00 m, 0 cm", "[ ] A2 at 3.00 m, 0 cm"]
}

// The example, with B1 cut at 230, 0 and C2 at 422, 35.
fn open_begun() -> BrowserTab {
  tab = open_tab("/")
  tick(tab, ["B1", "C2"])
  tab
}

fn expect_both_cuts(tab: BrowserTab) {
  tab.click("Cutting list")
  expect ticked(tab) == ["[x] B1 at 2.30 m, 0 cm", "[x] C2 at 4.22 m, 35 cm"]
}

test "an edit that a cut is in the way of is refused, and names that cut" {
  set_time_limit(5m)
  (b1, c2) = ("B1 at 2.30 m, 0 cm", "C2 at 4.22 m, 35 cm")
  tab = open_begun()
  saved = tab.stored(:local, "job")
  for (sheet, field, typed, effect, cut) in [
    ("Cloth", "Length delivered m", "5.43", "leave a cut off the cloth", c2),
    ("Cloth", "Usable width cm", "100", "leave a cut off the cloth", c2),
    ("Cloth", "Repeat along cm", "30", "leave a cut off the pattern", b1),
    ("Panels", "Length of B", "189", "alter the size or hem of a cut piece", b1),
    ("Panels", "Width of B", "65", "alter the size or hem of a cut piece", b1),
    ("Panels", "Hem of B", "13", "alter the size or hem of a cut piece", b1),
    ("Panels", "How many of C", "1", "take a cut piece off the list", c2),
    ("Panels", "Remove B", "", "take a cut piece off the list", b1),
  ] {
    tab.click(sheet)
    if typed.is_empty() {
      tab.click(field)
    } else {
      before = tab.value(field)
      enter(tab, [(field, typed)])
      expect tab.value(field) == before
    }

    expect tab.is_visible(
      "That would {effect}, so nothing was changed. First untick {cut}, in the cutting list."
    )
    expect tab.stored(:local, "job") == saved
    tab.reload()
  }
}

test "an edit that leaves the cuts good is taken, and moves none" {
  set_time_limit(5m)
  tab = open_begun()
  for (sheet, field, typed) in [
    ("Cloth", "Length delivered m", "5.44"),
    ("Cloth", "Repeat along cm", "16"),
    ("Panels", "How many of C", "2"),
    ("Panels", "Name of B", "Front"),
  ] {
    tab.click(sheet)
    enter(tab, [(field, typed)])
    expect tab.value(field) == typed and messages(tab) == []
    expect_both_cuts(tab)
  }
}

test "closing up the letters changes no length" {
  tab = open_begun()
  tab.click("Panels")
  tab.click("Remove A")
  before = figures(tab)[1..].list()
  tick(tab, ["B1", "C2"])
  expect figures(tab)[1..] == before
}

test "while anything is ticked, removing a line changes no letter" {
  set_time_limit(120s)
  tab = open_begun()
  tab.click("Panels")
  tab.click("Remove A")
  tab.click("Add a cloak panel")
  expect tab.texts(css("#panels .mark")) == ["B", "C", "D"] and tab.is_focused("Name of D")
  tab.reload()
  expect_both_cuts(tab)

  tick(tab, ["B1", "C2"])
  tab.click("Panels")
  expect tab.texts(css("#panels .mark")) == ["A", "B", "C"]
  tab.click("Undo")
  expect tab.texts(css("#panels .mark")) == ["B", "C", "D"]
}
