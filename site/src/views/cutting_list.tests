import test_tabs { BrowserTab, css, open_tab, role }
import ../helpers {
  boxes_of, enter, figures, measured, notes_of, open_with, passed_on, pin, table_rows, tick, ticked,
  verdict,
}
import ../rules/cloth { Cloth, Repeat }
import ../rules/example { example_job }
import ../rules/helpers as rule_helpers { progress_of }
import ../rules/job { Job }
import ../rules/panel { Panel, Shape }
import ../rules/samples { cloaks, panels_of, plain_job, snag, speck, wardrobe_job }
import ../rules/tick as rule_tick { Tick }

with test_tabs

const train = Panel { name: "Train", shape: Shape { length: 90, width: 120, hem: 5 }, quantity: 1 }

const flawed = Job {
  ..cloaks,
  flaws: [snag(1, 110), snag(2, 720, is_visible: false)],
  panels: cloaks.panels + [train],
}

test "every piece is listed once, as placed or as missing" {
  tab = open_with(flawed, at: "Cutting list")
  expect table_rows(tab, "#cuts") == [
    "A1 |  | Cloak | 1.50 m to 4.40 m | 0 to 80 cm | 290 × 80 cm | Clear",
    "A2 |  | Cloak | 4.50 m to 7.40 m | 0 to 80 cm | 290 × 80 cm | Flaw 2 in its hem",
    "A3 |  | Cloak | — | — | 290 × 80 cm | Missing: needs new cloth",
    "B1 |  | Train | — | — | 90 × 120 cm | Missing: too wide for this cloth",
  ]
}

test "the figure shows the missing piece on new cloth, at the bolt's scale" {
  tab = open_with(flawed, at: "Cutting list")
  expect tab.texts(css(".extent")) == ["7.40 m", "2.90 m new"]
  expect measured(tab, ".delivered", ".tissue") == [[150, 0, 290, 80], [450, 0, 290, 80]]
  expect measured(tab, ".top-up", ".tissue") == [[0, 0, 290, 80]]
  heights = tab.bounding_boxes(css(".plan .drawing")).map(box => box.height)
  expect (heights[0] - heights[1]).abs() < 0.5
}

test "a printout has the list without the controls" {
  tab = open_with(flawed, at: "Cutting list")
  expect tab.is_visible("Print the cutting list")
  tab.set_printing(true)
  expect tab.is_visible(css("#cuts")) and tab.is_visible(css(".plan"))
  expect not tab.is_visible(css("#bolt")) and not tab.is_visible("Print the cutting list")
}

test "a piece that's away from the top edge gives both its sides" {
  var job = cloaks
  job.cloth.across.first = 15
  tab = open_with(job, at: "Cutting list")
  expect table_rows(tab, "#cuts")[0]
    == "A1 |  | Cloak | 0.00 m to 2.90 m | 15 to 95 cm | 290 × 80 cm | Clear"
}

test "a piece is too wide if the first match leaves it no room" {
  var job = cloaks
  job.cloth.across.first = 21
  tab = open_with(job, at: "Cutting list")
  expect table_rows(tab, "#cuts")[0]
    == "A1 |  | Cloak | — | — | 290 × 80 cm | Missing: too wide for this cloth"
}

test "the cutter is told of every flaw in a hem" {
  tab = open_with(Job {
    ..cloaks,
    flaws: [snag(1, 261, is_visible: false), snag(2, 289, is_visible: false), snag(3, 290)],
  })

  tab.click("Cutting list")
  expect table_rows(tab, "#cuts")[0]
    == "A1 |  | Cloak | 0.00 m to 2.90 m | 0 to 80 cm | 290 × 80 cm | Flaws 1, 2 in its hem"
}

// All that a printed list and the verdict say, but for the ticks.
fn plan_of(tab: BrowserTab) -> List<Text> {
  tab.click("Cutting list")
  table_rows(tab, "#cuts") + tab.texts(css(".extent, .verdict dd, .top-up b"))
}

test "ticking moves nothing, is one step to undo, and outlasts a reload or a file" {
  set_time_limit(120s)
  tab = open_tab("/")
  before = plan_of(tab)
  tick(tab, ["A1", "B1", "C1"])
  expect plan_of(tab) == before and figures(tab) == ["7 of 9", "1.87 m", "1.92 m"]
  expect tab.count(css("#cuts .mark")) == 9 and boxes_of(tab).size == 7 and ticked(tab).size == 3

  tab.click("Undo")
  two: List<Text> = ["[x] A1 at 0.06 m, 0 cm", "[x] B1 at 2.30 m, 0 cm"]
  expect ticked(tab) == two
  tab.reload()
  expect plan_of(tab) == before and ticked(tab) == two

  other = passed_on(tab)
  expect plan_of(other) == before and ticked(other) == two
}

test "a flaw that's found after a cut moves only the uncut pieces" {
  set_time_limit(120s)
  tab = open_with(plain_job(460, [(200, 140, 1), (150, 140, 1), (100, 140, 1)]))
  tick(tab, ["A1"])
  pin(tab, 250, 60, 5)
  expect boxes_of(tab) == ["[x] A1 at 0.00 m, 0 cm", "[ ] B1 at 2.55 m, 0 cm"]
  expect verdict(tab)[..2] == ["2 of 3", "Missing: C1"]
  expect tab.texts(css(".extent")) == ["4.05 m", "1.00 m new"]
  expect tab.texts(css("#bolt b")) == ["A1", "B1"]
  tab.click("Panels")
  expect tab.texts(css("#panels .status")) == ["All placed", "All placed", "1 missing"]

  before = plan_of(tab)
  tick(tab, ["B1"])
  expect plan_of(tab) == before
  tab.reload()
  expect plan_of(tab) == before and ticked(tab).size == 2
  tick(tab, ["A1", "B1"])
  expect figures(tab)[0] == "3 of 3" and ticked(tab) == []
}

test "a spoiled cut is planned again, and counts again when its flaw is removed" {
  set_time_limit(120s)
  tab = open_with(plain_job(600, [(200, 140, 2)]))
  tick(tab, ["A1"])
  pin(tab, 190, 50, 3, is_visible: false)
  expect notes_of(tab) == ["Flaw 1 in its hem", "Clear"] and figures(tab)[2] == "0.00 m"

  enter(tab, [("Along m", "1.89")])
  expect boxes_of(tab)
    == ["[x] A1 at 0.00 m, 0 cm", "[ ] A2 at 2.00 m, 0 cm", "[ ] A1 at 4.00 m, 0 cm"]
  expect notes_of(tab) == ["Spoiled by flaw 1", "Clear", "Clear"]
  expect figures(tab) == ["2 of 2", "1.92 m", "1.92 m"]

  tab.click("Cut A2 at 2.00 m, 0 cm")
  tab.click("Cut A1 at 4.00 m, 0 cm")
  tab.click("Unpin")
  expect notes_of(tab) == ["Clear", "Clear", "Spare"] and ticked(tab).size == 3
  expect figures(tab) == ["2 of 2", "0.00 m", "0.00 m"]

  tab.click("Cut A1 at 0.00 m, 0 cm")
  expect boxes_of(tab) == ["[x] A2 at 2.00 m, 0 cm", "[x] A1 at 4.00 m, 0 cm"]
  expect notes_of(tab) == ["Clear", "Clear"]
}

test "a spoiled row names just the flaws that spoil it, and its piece may be missing" {
  set_time_limit(120s)
  tab = open_with(plain_job(200, [(200, 100, 1)]))
  tick(tab, ["A1"])
  pin(tab, 50, 10, 3)
  pin(tab, 195, 10, 3, is_visible: false)
  pin(tab, 195, 50, 3)
  expect table_rows(tab, "#cuts") == [
    "A1 |  | Skirt | 0.00 m to 2.00 m | 0 to 100 cm | 200 × 100 cm | Spoiled by flaws 1, 3",
    "A1 |  | Skirt | — | — | 200 × 100 cm | Missing: needs new cloth",
  ]
  expect tab.texts(css(".extent")) == ["2.00 m", "2.00 m new"] and figures(tab)[0] == "0 of 1"
}

test "no tick moves a piece in a job that's too large to search fully" {
  set_time_limit(5m)
  job = Job {
    cloth: Cloth { length: 2200, width: 120, across: Repeat { step: 30 } },
    panels: panels_of([(189, 98, 6), (227, 36, 6), (184, 47, 4)]),
  }

  uncut = open_with(job)
  pin(uncut, 1425, 78, 3)
  request = figures(uncut)[1..].list()
  uncut.close()

  tab = open_with(job)
  tab.resize(1280, 1600)
  tab.click("Cutting list")
  for box in boxes_of(tab)[..3] { tab.click(box.replace("[ ]", "Cut")) }
  first_three = ticked(tab)
  pin(tab, 1425, 78, 3)
  expect ticked(tab) == first_three and figures(tab)[1..] == request

  before = plan_of(tab)
  remaining = boxes_of(tab).filter(box => box.starts_with("[ ]")).reversed()
  for i, box in remaining {
    tab.click(box.replace("[ ]", "Cut"))
    if i == remaining.size / 2 { tab.reload() }
    expect plan_of(tab) == before
  }

  expect ticked(tab).size == 3 + remaining.size
}

test "a tick that was a mistake can be taken back without losing a panel, even after a reload" {
  set_time_limit(5m)
  tab = open_with(Job {
    cloth: Cloth { length: 1500, width: 150 },
    flaws: [speck(1, 1314, across: 51, size: 3), speck(2, 507, across: 82, size: 3)],
    panels: panels_of([(155, 45, 6), (205, 45, 4), (220, 65, 1), (85, 150, 6), (175, 70, 3)]),
  })

  tab.resize(1280, 1600)
  tick(tab, ["D1", "D2"])
  pin(tab, 261, 69, 3)
  tick(tab, ["D3", "D4"])
  before = plan_of(tab)
  expect figures(tab)[0] == "20 of 20" and tab.texts(css(".extent")).last() == "14.89 m"
  expect not tab.has_text(css(".verdict"), "buy")

  tick(tab, ["A1"])
  expect ticked(tab)[4].starts_with("[x] A1 at 3.49 m")
  tick(tab, ["A1"])
  expect plan_of(tab) == before and ticked(tab).size == 4

  tick(tab, ["A1"])
  tab.reload()
  other = passed_on(tab)
  other.resize(1280, 1600)
  for (reopened, marks) in [(tab, ["D3", "A1"]), (other, ["A1", "D3"])] {
    for mark in marks {
      tick(reopened, [mark])
      expect plan_of(reopened) == before
    }

    expect ticked(reopened).size == 3
  }
}

test "unticking a cut that's older than the plan plans afresh" {
  tab = open_with(Job {
    ..plain_job(1000, [(200, 140, 2)]),
    flaws: [speck(1, 250, across: 50, size: 3)],
  })

  tick(tab, ["A1", "A2"])
  tab.press_in("Flaw 1", "delete")
  expect boxes_of(tab) == ["[x] A1 at 0.00 m, 0 cm", "[x] A2 at 2.53 m, 0 cm"]
  tick(tab, ["A2"])
  expect boxes_of(tab) == ["[x] A1 at 0.00 m, 0 cm", "[ ] A2 at 2.00 m, 0 cm"]
}

test "a new name moves no piece, though planning afresh would" {
  set_time_limit(120s)
  job = wardrobe_job(62)
  rows = progress_of(job).on_bolt().map(laid => laid.tick()).sorted_by(it => (it.along, it.across))
  begun = job.with_tick(rows[0])
  expect progress_of(begun.planned_afresh()).on_bolt() != progress_of(begun).on_bolt()

  tab = open_with(begun)
  before = plan_of(tab)
  tab.click("Cloth")
  enter(tab, [("Name of the cloth", "Damask")])
  expect plan_of(tab) == before
  tab.reload()
  expect plan_of(tab) == before
}

test "a box isn't squeezed by its column" {
  tab = open_with(cloaks, at: "Cutting list")
  expect tab.bounding_boxes(css("#cuts input")).all(box => box.width >= box.height)
}

test "a double click ticks a box once" {
  tab = open_with(cloaks, at: "Cutting list")
  tab.double_click("Cut A2 at 3.00 m, 0 cm")
  expect ticked(tab) == ["[x] A2 at 3.00 m, 0 cm"]
}

test "a tick that isn't where the plan has its piece is planned around, and the next moves nothing" {
  stray = Tick {
    piece: Piece { line: 0, number: 2, shape: cloaks.panels[0].shape },
    along: 50,
    across: 0,
  }

  tab = open_with(cloaks.with_tick(stray))
  before = plan_of(tab)
  tick(tab, ["A3"])
  expect boxes_of(tab)
    == ["[x] A2 at 0.50 m, 0 cm", "[ ] A1 at 3.50 m, 0 cm", "[x] A3 at 6.50 m, 0 cm"]
  expect plan_of(tab) == before
}

test "each piece is drawn and listed as planned, cut, spoiled or spare, but not in the claim" {
  set_time_limit(120s)
  job = plain_job(1000, [(200, 100, 2)])
  a1 = Tick { piece: Piece { line: 0, number: 1, shape: job.panels[0].shape }, along: 0, across: 0 }
  tab = open_with(Job {
    ..job,
    flaws: [snag(1, 50)],
    ticks: [a1, Tick { ..a1, along: 200 }, Tick { ..a1, along: 600 }],
  })

  tab.click("Cutting list")
  for (stage, along, caption) in [
    ("spoiled", 0, "Spoiled"), ("cut", 200, "Cut"), ("planned", 400, "Skirt"),
    ("spare", 600, "Spare"),
  ] {
    for drawing in ["#bolt", ".delivered"] {
      (frame, box) =
        (tab.bounding_box(css(drawing)), tab.bounding_box(css("{drawing} .is-{stage}")))
      expect ((box.x - frame.x) * 1000.0 / frame.width).round() == F64(along)
      expect tab.texts(css("{drawing} .is-{stage} .caption span")) == [caption]
    }

    expect tab.count(css("#cuts .mark.is-{stage}")) == 1
  }

  tab.set_printing(true)
  expect tab.texts(css(".extent")) == ["8.00 m"] and tab.is_visible(css(".sheet .legend"))
  tab.set_printing(false)
  tab.click("Claim")
  expect tab.count(css("#plan-1 .is-planned")) == 2 and tab.count(css("#plan-1 .tissue")) == 2
}

fn marks_listed(tab: BrowserTab) -> Text { tab.texts(css("#cuts .mark")).join(" ") }

test "the list can be sorted by mark, and a tick then goes to its own row and moves none" {
  tab = open_with(example_job, at: "Cutting list")
  expect marks_listed(tab) == "A1 B1 C1 C2 C3 B2 C4 C5 C6"
  tab.click(role(:button, "Mark"))
  expect marks_listed(tab) == "A1 B1 B2 C1 C2 C3 C4 C5 C6"

  tab.click("Cut B2 at 5.50 m, 70 cm")
  expect ticked(tab) == ["[x] B2 at 5.50 m, 70 cm"]
  expect marks_listed(tab) == "A1 B1 B2 C1 C2 C3 C4 C5 C6"
  expect figures(tab) == ["7 of 9", "1.87 m", "1.92 m"]
}

test "one flaw can spoil two cuts, and both pieces are planned again" {
  set_time_limit(120s)
  tab = open_with(plain_job(1000, [(200, 70, 2)]))
  tick(tab, ["A1", "A2"])
  pin(tab, 100, 69, 3)
  expect table_rows(tab, "#cuts") == [
    "A1 |  | Skirt | 0.00 m to 2.00 m | 0 to 70 cm | 200 × 70 cm | Spoiled by flaw 1",
    "A2 |  | Skirt | 0.00 m to 2.00 m | 70 to 140 cm | 200 × 70 cm | Spoiled by flaw 1",
    "A1 |  | Skirt | 2.00 m to 4.00 m | 0 to 70 cm | 200 × 70 cm | Clear",
    "A2 |  | Skirt | 2.00 m to 4.00 m | 70 to 140 cm | 200 × 70 cm | Clear",
  ]
  expect figures(tab)[0] == "2 of 2" and figures(tab)[2] == "1.03 m"
  tab.click("Flaws")
  expect tab.is_visible("Spoils A1 and A2")
}
