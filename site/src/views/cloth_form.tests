import test_tabs { css }
import ../helpers { cloaks, enter, figures, measured, messages, open_with, snag, wide_cloaks }
import ../rules/job { Job }

with test_tabs

test "the panels and the drawn pattern both follow the repeat" {
  tab = open_with(cloaks)
  tab.set_reduced_motion(true)
  tab.click("Cloth")
  enter(tab, [
    ("Repeat along cm", "80"),
    ("First match along cm", "15"),
    ("First match across cm", "7"),
  ])
  expect measured(tab, "#bolt", ".tissue")
    == [[15, 7, 290, 80], [335, 7, 290, 80], [655, 7, 290, 80]]
  tile = ["x", "y", "width", "height"].filter_map(name => tab.attribute(css("#bolt pattern"), name))
  expect tile == ["15", "7", "80", "50"]

  enter(tab, [("Repeat along cm", "")])
  expect measured(tab, "#bolt", ".tissue").map(box => box[0]) == [15, 305, 595]
}

test "a wider cloth takes panels side by side" {
  tab = open_with(cloaks)
  tab.click("Cloth")
  enter(tab, [("Length delivered m", "5.9")])
  expect figures(tab)[0] == "2 of 3"
  enter(tab, [("Usable width cm", "180")])
  expect figures(tab)[0] == "3 of 3"
}

test "a slip in the length doesn't lose the flaws beyond it" {
  tab = open_with(Job { ..cloaks, flaws: [snag(1, 950)] })
  tab.click("Cloth")
  enter(tab, [("Length delivered m", "0"), ("Length delivered m", "1")])
  expect tab.count(css("#bolt .flaw")) == 0
  enter(tab, [("Length delivered m", "10")])
  expect measured(tab, "#bolt", ".flaw") == [[950, 40, 10, 5]]
}

test "a tab can be clicked straight after typing a new length" {
  tab = open_with(cloaks)
  tab.click("Cloth")
  tab.type("Length delivered m", "4")
  tab.click("Panels")
  expect tab.is_visible("2 missing")
}

test "a refused repeat says what's wanted, until it's put right" {
  tab = open_with(wide_cloaks)
  tab.click("Cloth")
  enter(tab, [("Repeat along cm", "32.5")])
  expect tab.value("Repeat along cm") == "50" and tab.is_disabled("Undo")
  expect messages(tab) == ["Repeat along takes whole centimetres from 1 to 20,000, or a blank."]
  enter(tab, [("Repeat along cm", "32")])
  expect messages(tab) == [] and tab.attribute(css("#bolt pattern"), "width") == "32"
}
