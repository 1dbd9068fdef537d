import test_tabs { css }
import ../helpers { cloaks, measured, open_with, rows_of, snag }
import ../rules/job { Job }
import ../rules/panel { Panel, Shape }

with test_tabs

const train = Panel { name: "Train", shape: Shape { length: 90, width: 120, hem: 5 }, quantity: 1 }

const flawed = Job {
  ..cloaks,
  flaws: [snag(1, 110), snag(2, 720, is_visible: false)],
  panels: cloaks.panels + [train],
}

test "every piece is listed once, as placed or as missing" {
  tab = open_with(flawed)
  tab.click("Cutting list")
  expect rows_of(tab, "#cuts") == [
    "A1 | Cloak | 1.50 m to 4.40 m | 0 to 80 cm | 290 × 80 cm | Clear",
    "A2 | Cloak | 4.50 m to 7.40 m | 0 to 80 cm | 290 × 80 cm | Flaw 2 in its hem",
    "A3 | Cloak | — | — | 290 × 80 cm | Missing: needs new cloth",
    "B1 | Train | — | — | 90 × 120 cm | Missing: too wide for this cloth",
  ]
}

test "the figure shows the missing piece on new cloth, at the bolt's scale" {
  tab = open_with(flawed)
  tab.click("Cutting list")
  expect tab.texts(css(".extent")) == ["7.40 m", "2.90 m new"]
  expect measured(tab, ".delivered", ".tissue") == [[150, 0, 290, 80], [450, 0, 290, 80]]
  expect measured(tab, ".top-up", ".tissue") == [[0, 0, 290, 80]]
  heights = tab.bounding_boxes(css(".plan .drawing")).map(box => box.height)
  expect (heights[0] - heights[1]).abs() < 0.5
}

test "a printout has the list without the controls" {
  tab = open_with(flawed)
  tab.click("Cutting list")
  expect tab.is_visible("Print the cutting list")
  tab.set_printing(true)
  expect tab.is_visible(css("#cuts")) and tab.is_visible(css(".plan"))
  expect not tab.is_visible(css("#bolt")) and not tab.is_visible("Print the cutting list")
}

test "a piece that's away from the top edge gives both its sides" {
  var job = cloaks
  job.cloth.across.first = 15
  tab = open_with(job)
  tab.click("Cutting list")
  expect rows_of(tab, "#cuts")[0]
    == "A1 | Cloak | 0.00 m to 2.90 m | 15 to 95 cm | 290 × 80 cm | Clear"
}

test "a piece is too wide if the first match leaves it no room" {
  var job = cloaks
  job.cloth.across.first = 21
  tab = open_with(job)
  tab.click("Cutting list")
  expect rows_of(tab, "#cuts")[0]
    == "A1 | Cloak | — | — | 290 × 80 cm | Missing: too wide for this cloth"
}

test "the cutter is told of every flaw in a hem" {
  tab = open_with(Job {
    ..cloaks,
    flaws: [snag(1, 261, is_visible: false), snag(2, 289, is_visible: false), snag(3, 290)],
  })

  tab.click("Cutting list")
  expect rows_of(tab, "#cuts")[0]
    == "A1 | Cloak | 0.00 m to 2.90 m | 0 to 80 cm | 290 × 80 cm | Flaws 1, 2 in its hem"
}
