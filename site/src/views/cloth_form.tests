import test_tabs { css }
import ../helpers { enter, figures, measured, messages, open_with, stop_pieces_sliding, table_rows }
import ../rules/cloth { Cloth, Repeat }
import ../rules/job { Job }
import ../rules/panel { Panel, Shape }
import ../rules/samples { cloaks, snag, wide_cloaks }

with test_tabs

test "the panels and the drawn pattern both follow the repeat" {
  tab = open_with(cloaks, at: "Cloth")
  stop_pieces_sliding(tab)
  enter(tab, [
    ("Repeat along cm", "80"),
    ("First match along cm", "15"),
    ("First match across cm", "7"),
  ])
  expect measured(tab, "#bolt", ".tissue")
    == [[15, 7, 290, 80], [335, 7, 290, 80], [655, 7, 290, 80]]
  tile = ["x", "y", "width", "height"].filter_map(name => tab.attribute(css("#bolt pattern"), name))
  expect tile == ["15", "7", "80", "50"]

  enter(tab, [("Repeat along cm", "")])
  expect measured(tab, "#bolt", ".tissue").map(box => box[0]) == [0, 290, 580]
}

test "a wider cloth takes panels side by side" {
  tab = open_with(cloaks, at: "Cloth")
  enter(tab, [("Length delivered m", "5.9")])
  expect figures(tab)[0] == "2 of 3"
  enter(tab, [("Usable width cm", "180")])
  expect figures(tab)[0] == "3 of 3"
}

test "a slip in the length doesn't lose the flaws beyond it" {
  tab = open_with(Job { ..cloaks, flaws: [snag(1, 950)] })
  tab.click("Cloth")
  enter(tab, [("Length delivered m", "0"), ("Length delivered m", "1")])
  expect tab.count(css("#bolt .flaw")) == 0
  enter(tab, [("Length delivered m", "10")])
  expect measured(tab, "#bolt", ".flaw") == [[950, 40, 10, 5]]
}

test "a tab can be clicked straight after typing a new length" {
  tab = open_with(cloaks, at: "Cloth")
  tab.type("Length delivered m", "4")
  tab.click("Panels")
  expect tab.is_visible("2 missing")
}

test "a refused repeat says what's wanted, until it's put right" {
  tab = open_with(wide_cloaks, at: "Cloth")
  enter(tab, [("Repeat along cm", "32.5")])
  expect tab.value("Repeat along cm") == "50" and tab.is_disabled("Undo")
  expect messages(tab) == ["Repeat along takes whole centimetres from 1 to 20,000, or a blank."]
  enter(tab, [("Repeat along cm", "32")])
  expect messages(tab) == [] and tab.attribute(css("#bolt pattern"), "width") == "32"
}

test "a first match is kept while its repeat is blank, and only counts once one is entered" {
  tab = open_with(Job {
    cloth: Cloth {
      length: 200,
      width: 140,
      along: Repeat { first: 6 },
      across: Repeat { first: 10 },
    },
    panels: [
      Panel { name: "Cloak", shape: Shape { length: 200, width: 136, hem: 10 }, quantity: 1 },
    ],
  })

  cut = "A1 |  | Cloak | 0.00 m to 2.00 m | 0 to 136 cm | 200 × 136 cm | Clear"
  too_wide = "A1 |  | Cloak | — | — | 200 × 136 cm | Missing: too wide for this cloth"
  tab.click("Cutting list")
  expect table_rows(tab, "#cuts") == [cut]
  for (repeat, row) in [("35", too_wide), ("", cut)] {
    tab.click("Cloth")
    enter(tab, [("Repeat across cm", repeat)])
    expect tab.value("First match across cm") == "10" and tab.value("First match along cm") == "6"
    tab.click("Cutting list")
    expect table_rows(tab, "#cuts") == [row]
  }

  tab.click("Cloth")
  hint = "It's kept while the repeat is blank, but only counts once a repeat is entered."
  expect tab.texts(css(".measure small")).count(text => text.ends_with(hint)) == 2
}

// The words of the sheets that show a plan, and where the woven pattern is drawn from.
fn all_that_shows(job: Job) -> List<Text> {
  tab = open_with(job)
  var shown = List<Text>()
  if tab.count(css("#bolt pattern")) > 0 {
    shown += ["x", "y"].filter_map(name => tab.attribute(css("#bolt pattern"), name))
  }

  for sheet in ["Flaws", "Panels", "Cutting list", "Claim"] {
    tab.click(sheet)
    shown.push(tab.screen())
  }

  tab.close()
  shown
}

test "the first match of a blank repeat changes nothing that the page shows" {
  set_time_limit(120s)
  (along, across) = each((1, 1), (50, 1), (1, 50))
  var job = Job { ..cloaks, flaws: [snag(1, 150)] }
  job.cloth = Cloth { ..job.cloth, along: Repeat { step: along }, across: Repeat { step: across } }
  from_zero = all_that_shows(job)

  first = each(7, 20_000)
  if along == 1 { job.cloth.along.first = first }
  if across == 1 { job.cloth.across.first = first }
  expect all_that_shows(job) == from_zero
}
