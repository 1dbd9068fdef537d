import test_tabs { css }
import ../helpers { figures, measured, open_with, pin, table_rows, tick }
import ../rules/job { Job }
import ../rules/samples { cloaks, plain_job, snag, snagged_cloaks }

with test_tabs

test "the list says where each flaw is, and what becomes of it" {
  flaws = [snag(1, 10), snag(2, 320, is_visible: false), snag(3, 960), snag(4, 1000)]
  tab = open_with(Job { ..cloaks, flaws })
  expect table_rows(tab, "#flaws") == [
    "1 | Snag | Visible | Cut around | 0.10 m | 40 cm | 10 × 5 cm",
    "2 | Snag | Minor | In the hem of A1 | 3.20 m | 40 cm | 10 × 5 cm",
    "3 | Snag | Visible | In the uncut cloth | 9.60 m | 40 cm | 10 × 5 cm",
    "4 | Snag | Visible | Off the cloth | 10.00 m | 40 cm | 10 × 5 cm",
  ]
}

test "a flaw in a hem starts to cost cloth when it's marked as visible" {
  tab = open_with(Job { ..cloaks, flaws: [snag(1, 270, is_visible: false)] })
  tab.click("Edit flaw 1")
  tab.click("Shows from the audience")
  expect figures(tab) == ["2 of 3", "2.90 m", "3.00 m"]
  tab.click("Unpin")
  expect tab.is_visible("No flaws yet. Click the cloth where you find one.")
  expect not tab.is_visible("Unpin")
}

test "a flaw can be typed in, but not off the cloth" {
  tab = open_with(cloaks, at: "Pin by measurement")
  for (field, text) in [
    ("Kind", "Hole"), ("Along m", "12"), ("Across cm", "20"), ("Length cm", "30"),
    ("Width cm", "8"),
  ] {
    tab.type(field, text)
  }

  tab.click("Pin it")
  expect tab.is_visible("That's off the cloth, which is 10.00 m by 100 cm.")
  tab.type("Along m", "1.2")
  tab.click("Pin it")
  expect table_rows(tab, "#flaws")
    == ["1 | Hole | Visible | Cut around | 1.20 m | 20 cm | 30 × 8 cm"]
}

test "a half-filled form pins nothing" {
  tab = open_with(cloaks, at: "Pin by measurement")
  tab.type("Along m", each("", "two", "-1"))
  tab.click("Pin it")
  tab.click("Cancel")
  expect tab.count(css("#bolt .flaw")) == 0
}

test "a measure that's being typed goes to its own flaw when another pin is pressed" {
  tab = open_with(Job { ..cloaks, flaws: [snag(1, 100), snag(2, 500)] })
  tab.click("Flaw 1")
  tab.type("Along m", "2")
  tab.click("Flaw 2")
  expect measured(tab, "#bolt", ".flaw") == [[200, 40, 10, 5], [500, 40, 10, 5]]
  expect tab.value("Along m") == "5.00"
}

test "a slip that puts a flaw off the cloth is pointed out" {
  tab = open_with(snagged_cloaks)
  tab.click("Flaw 1")
  tab.type("Along m", "11")
  tab.press("enter")
  expect tab.is_visible("This flaw is off the cloth, so it's being ignored.")
}

test "the list's button for a flaw that's off the cloth brings up its fields" {
  tab = open_with(Job { ..cloaks, flaws: List.filled_by(12, i => snag(i + 1, i * 100)) })
  tab.resize(390, 700)
  tab.click("Edit flaw 12")
  fields = tab.bounding_box(css(".flaw-fields"))
  expect -fields.height < fields.y < 700.0
}

test "wherever a flaw lies, its button takes the keyboard to the cutting table" {
  places = [(10, 40), (995, 98), (1000, 40), (10, 100)]
  flaws = List.filled_by(places.size, i => Flaw { ..snag(i + 1, places[i].0), across: places[i].1 })
  tab = open_with(Job { ..cloaks, flaws })
  for flaw in flaws {
    tab.press_in("Edit flaw {flaw.number}", "enter")
    expect tab.count(css(".cutting-table :focus")) == 1
  }
}

test "the list says which cut a flaw spoils, and that the cloth beside that cut is gone" {
  set_time_limit(120s)
  tab = open_with(plain_job(300, [(200, 100, 1)]))
  tick(tab, ["A1"])
  pin(tab, 50, 10, 3)
  pin(tab, 195, 10, 3, is_visible: false)
  pin(tab, 150, 120, 3)
  pin(tab, 250, 10, 3)
  tab.click("Flaws")
  expect tab.texts(css("#flaws tbody :is(td, th):nth-child(4)"))
    == ["Spoils A1", "In the hem of A1", "Cut around", "In the uncut cloth"]
}
