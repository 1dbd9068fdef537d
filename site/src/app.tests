import test_tabs { css, open_tab }
import ./helpers { enter, figures, measured, open_with, table_rows, verdict }
import ./rules/cloth { Cloth, Repeat }
import ./rules/flaw { Flaw }
import ./rules/job { Job }
import ./rules/panel { Panel, Shape }
import ./rules/samples { cloaks, snag, snagged_cloaks }

with test_tabs

test "a first visit shows the example" {
  tab = open_tab("/")
  expect tab.count(css("#bolt .flaw")) == 5
  expect figures(tab)[0] == "7 of 9"
}

test "the example in README.md runs as it's told there" {
  tab = open_tab("/")
  tab.click("New bolt")
  enter(tab, [("Length delivered m", "6"), ("Repeat along cm", "50")])
  expect tab.value("Usable width cm") == "140"

  tab.click("Panels")
  tab.click("Add a cloak panel")
  enter(tab, [("How many of A", "3")])
  expect ["Length", "Width", "Hem"].map(size => tab.value("{size} of A")) == ["190", "90", "12"]
  expect figures(tab) == ["3 of 3", "0.00 m", "0.00 m"]

  tab.click("Flaws")
  tab.click("Pin by measurement")
  enter(tab, [("Along m", "1.20"), ("Across cm", "70")])
  tab.click("Pin it")
  expect verdict(tab)[..4]
    == ["2 of 3", "Missing: A3", "1.40 m", "7.30 m needed, against 5.90 m if flawless"]

  tab.click("Cutting list")
  expect table_rows(tab, "#cuts") == [
    "A1 |  | Cloak | 1.50 m to 3.40 m | 0 to 90 cm | 190 × 90 cm | Clear",
    "A2 |  | Cloak | 3.50 m to 5.40 m | 0 to 90 cm | 190 × 90 cm | Clear",
    "A3 |  | Cloak | — | — | 190 × 90 cm | Missing: needs new cloth",
  ]

  tab.click("Claim")
  enter(tab, [("Price per metre", "80")])
  expect tab.texts(css(".request"))[0].starts_with(
    "Please replace 2.00 m, worth EUR 160.00. That is the 1.90 m of new cloth that the flaws make necessary, rounded up to whole repeats, since a panel has to be cut whole."
  )
}

test "the verdict gives the missing panel, the extra cloth and the request" {
  tab = open_with(snagged_cloaks)
  expect verdict(tab) == [
    "2 of 3",
    "Missing: A3",
    "1.40 m",
    "10.30 m needed, against 8.90 m if flawless",
    "3.00 m",
    "Worth EUR 241.50",
  ]
}

test "the verdict names up to six missing pieces, and then counts the rest" {
  (quantity, note) =
    each((9, "Missing: A4, A5, A6, A7, A8, A9"), (10, "Missing: A4, A5, A6, A7, A8 and 2 more"))
  var job = cloaks
  job.panels[0].quantity = quantity
  expect verdict(open_with(job))[1] == note
}

test "a bolt that was always too short is for the buyer to top up" {
  var job = cloaks
  job.cloth.length = 700
  tab = open_with(job)
  expect figures(tab) == ["2 of 3", "0.00 m", "0.00 m"]
  expect tab.is_visible("The bolt was short anyway, so buy 2.90 m more")
}

test "panels, hems, flaws and the tape are drawn to one scale" {
  tab = open_with(snagged_cloaks)
  expect tab.texts(css("#bolt .tissue b")) == ["A1", "A2"]
  expect measured(tab, "#bolt", ".tissue") == [[150, 0, 290, 80], [450, 0, 290, 80]]
  expect measured(tab, "#bolt", ".hem") == [[411, 0, 29, 80], [711, 0, 29, 80]]
  expect measured(tab, "#bolt", ".flaw") == [[110, 40, 10, 5]]

  bolt = tab.bounding_box(css("#bolt"))
  halfway = tab.bounding_box(css(".tape span", text: "5 m"))
  expect (halfway.x - bolt.x - bolt.width / 2.0).abs() < 1.0
}

test "the page says so if what was saved can't be read" {
  tab = open_with(cloaks)
  tab.store(:local, "job", "nonsense")
  tab.reload()
  expect tab.is_visible("The bolt that was saved here couldn't be read, so this is the example.")
}

test "a whole chorus fits on a long bolt with many flaws" {
  set_time_limit(120s)
  tab = open_with(Job {
    cloth: Cloth { length: 15_000, width: 150, along: Repeat { step: 24 } },
    flaws: List.filled_by(40, i => Flaw {
      ..snag(i + 1, i * 251, is_visible: i % 2 == 0),
      across: i * 37 % 145,
    }),
    panels: List.filled_by(6, i => Panel {
      name: "Skirt",
      shape: Shape { length: 100 + 17 * i, width: 38 + 9 * i, hem: 10 },
      quantity: 20,
    }),
  })

  tab.press_in("Flaw 1", "right")
  expect figures(tab)[0] == "120 of 120"
  tab.click("Cutting list")
  tab.set_printing(true)
  expect tab.count(css("#cuts .mark")) == 120
}

test "every sheet fits a phone" {
  tab = open_tab("/")
  tab.resize(360, 740)
  tab.click("Flaw 1")
  for sheet in ["Cloth", "Flaws", "Panels", "Cutting list", "Claim"] {
    tab.click(sheet)
    expect not tab.overflows_horizontally(css("html"))
  }
}

test "random use never breaks the page" {
  set_time_limit(5m)
  tab = open_tab("/")
  tab.click(each("Cloth", "Panels", "Cutting list", "Claim"))
  tab.run_random_steps(60)
}
