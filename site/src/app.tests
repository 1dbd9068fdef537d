import test_tabs { BrowserTab, css, open_blank_tab, open_tab }
import ./helpers { enter, figures, measured, open_with, verdict }
import ./rules/cloth { Cloth, Repeat }
import ./rules/example { example_job }
import ./rules/flaw { Flaw }
import ./rules/job { Job }
import ./rules/panel { Panel, Shape }
import ./rules/samples { cloaks, snag, snagged_cloaks }

with test_tabs

test "a first visit shows the example" {
  tab = open_tab("/")
  expect tab.count(css("#bolt .flaw")) == 5
  expect figures(tab)[0] == "7 of 9"
}

test "the verdict gives the missing panel, the extra cloth and the request" {
  tab = open_with(snagged_cloaks)
  expect verdict(tab) == [
    "2 of 3",
    "Missing: A3",
    "1.40 m",
    "10.30 m needed, against 8.90 m if flawless",
    "3.00 m",
    "Worth EUR 241.50",
  ]
}

test "the verdict names up to six missing pieces, and then counts the rest" {
  (quantity, note) =
    each((9, "Missing: A4, A5, A6, A7, A8, A9"), (10, "Missing: A4, A5, A6, A7, A8 and 2 more"))
  var job = cloaks
  job.panels[0].quantity = quantity
  expect verdict(open_with(job))[1] == note
}

test "a bolt that was always too short is for the buyer to top up" {
  var job = cloaks
  job.cloth.length = 700
  tab = open_with(job)
  expect figures(tab) == ["2 of 3", "0.00 m", "0.00 m"]
  expect tab.is_visible("The bolt was short anyway, so buy 2.90 m more")
}

test "panels, hems, flaws and the tape are drawn to one scale" {
  tab = open_with(snagged_cloaks)
  expect tab.texts(css("#bolt .tissue b")) == ["A1", "A2"]
  expect measured(tab, "#bolt", ".tissue") == [[150, 0, 290, 80], [450, 0, 290, 80]]
  expect measured(tab, "#bolt", ".hem") == [[411, 0, 29, 80], [711, 0, 29, 80]]
  expect measured(tab, "#bolt", ".flaw") == [[110, 40, 10, 5]]

  bolt = tab.bounding_box(css("#bolt"))
  halfway = tab.bounding_box(css(".tape span", text: "5 m"))
  expect (halfway.x - bolt.x - bolt.width / 2.0).abs() < 1.0
}

test "the page says so if what was saved can't be read" {
  tab = open_with(cloaks)
  tab.store(:local, "job", "nonsense")
  tab.reload()
  expect tab.is_visible("The bolt that was saved here couldn't be read, so this is the example.")
}

test "a width that was the last thing typed is kept when the page is reloaded" {
  tab = open_with(cloaks, at: "Cloth")
  tab.type("Usable width cm", "120")
  tab.reload()
  expect tab.has_text(css(".cutting-table hgroup"), "10.00 m × 120 cm.")
}

fn fields_behind(button: Str) -> List<Text> {
  match button {
    "Cloth" => [
      "Name of the cloth",
      "Length delivered m",
      "Usable width cm",
      "Repeat along cm",
      "First match along cm",
      "Repeat across cm",
      "First match across cm",
    ]
    "Flaw 1" => ["Along m", "Across cm", "Length cm", "Width cm"]
    "Panels" => ["Name of A", "How many of A", "Length of A", "Width of A", "Hem of A"]
    "Claim" => ["Mill", "Order reference", "Price per metre", "Currency", "Signed by"]
    else => []
  }
}

test "closing the page saves any field just as leaving the field does" {
  set_time_limit(5m)
  button = each("Cloth", "Flaw 1", "Panels", "Claim")
  fields = fields_behind(button)
  job = snagged_cloaks
  for field in fields {
    tab = open_with(job, at: button)
    expect tab.count(css("input:not([type=file], [type=checkbox])")) == fields.size
    enter(tab, [(field, "33")])
    saved = tab.stored(:local, "job")
    tab.click("Undo")
    tab.type(field, "33")
    tab.close()
    expect open_blank_tab().stored(:local, "job") == saved
  }
}

fn lengths(tab: BrowserTab) -> List<Text> {
  tab.texts(css("#panels .mark")).map(letter => tab.value("Length of {letter}"))
}

// The tests of these keys ask for Chromium, whose fields have an undo of their own.
test "Ctrl+Z takes a new line away, and leaves the entry before it alone" {
  set_time_limit(120s)
  (button, added) = each(("Copy C", "122"), ("Add a cloak panel", "190"))
  tab = open_with(example_job, at: "Panels", in_chromium: true)
  enter(tab, [("Length of A", "230")])
  tab.click(button)
  tab.press("ctrl+z")
  expect lengths(tab) == ["230", "190", "122"]
  tab.press("ctrl+shift+z")
  expect lengths(tab) == ["230", "190", "122", added]
}

test "Ctrl+Z keeps what Copy saved, and takes back only a half-typed name" {
  set_time_limit(120s)
  tab = open_with(example_job, at: "Panels", in_chromium: true)
  tab.type("Length of C", "130")
  tab.click("Copy C")
  tab.press("ctrl+z")
  expect lengths(tab) == ["215", "190", "130"]

  tab.click("Copy C")
  tab.press("x")
  expect tab.value("Name of D").contains("x")
  tab.press("ctrl+z")
  expect tab.value("Name of D") == "Skirt" and lengths(tab) == ["215", "190", "130", "130"]
}

// What's saved, and what these fields show.
fn state_of(tab: BrowserTab, fields: [Text]) -> (Text?, List<Text>) {
  (tab.stored(:local, "job"), fields.map(field => tab.value(field)))
}

test "in any field, the keys are Undo and Redo, unless that field has something half typed" {
  set_time_limit(5m)
  button = each("Cloth", "Flaw 1", "Panels", "Claim")
  fields = fields_behind(button)
  tab = open_with(snagged_cloaks, at: button, in_chromium: true)
  start = state_of(tab, fields)
  for at, field in fields {
    enter(tab, [(fields[(at + 1) % fields.size], "33")])
    entered = state_of(tab, fields)
    tab.press_in(field, "ctrl+z")
    expect state_of(tab, fields) == start
    tab.press("ctrl+shift+z")
    expect state_of(tab, fields) == entered and tab.is_focused(field)

    tab.type(field, "34")
    half_typed = state_of(tab, fields)
    tab.press("ctrl+shift+z")
    expect state_of(tab, fields) == half_typed
    tab.press("ctrl+z")
    expect state_of(tab, fields) == entered

    // Enter saves an entry and leaves the cursor in it, so it isn't half typed any more.
    tab.type(field, "35")
    tab.press("enter")
    confirmed = state_of(tab, fields)
    for key in ["1", "ctrl+z"] { tab.press(key) }
    expect state_of(tab, fields) == confirmed
    tab.press("ctrl+z")
    expect state_of(tab, fields) == entered

    // Nor is one that has been rubbed out again.
    for key in ["end", "7", "backspace", "ctrl+z", "tab"] { tab.press(key) }
    expect state_of(tab, fields) == start
  }
}

test "in a dialog, where Undo can't be pressed, the keys take back no entry in another field" {
  set_time_limit(120s)
  (sheet, field, opener) =
    each(("Cloth", "Usable width cm", "New bolt"), ("Pin by measurement", "Across cm", ""))
  tab = open_with(example_job, at: sheet, in_chromium: true)
  enter(tab, [(field, "33")])
  if not opener.is_empty() { tab.click(opener) }
  entered = state_of(tab, [field])
  for key in ["ctrl+z", "ctrl+z", "ctrl+shift+z"] {
    tab.press(key)
    expect state_of(tab, [field]) == entered
  }
}

test "a whole chorus fits on a long bolt with many flaws" {
  set_time_limit(120s)
  tab = open_with(Job {
    cloth: Cloth { length: 15_000, width: 150, along: Repeat { step: 24 } },
    flaws: List.filled_by(40, i => Flaw {
      ..snag(i + 1, i * 251, is_visible: i % 2 == 0),
      across: i * 37 % 145,
    }),
    panels: List.filled_by(6, i => Panel {
      name: "Skirt",
      shape: Shape { length: 100 + 17 * i, width: 38 + 9 * i, hem: 10 },
      quantity: 20,
    }),
  })

  tab.press_in("Flaw 1", "right")
  expect figures(tab)[0] == "120 of 120"
  tab.click("Cutting list")
  tab.set_printing(true)
  expect tab.count(css("#cuts .mark")) == 120
}

test "every sheet fits a phone" {
  tab = open_tab("/")
  tab.resize(360, 740)
  tab.click("Flaw 1")
  for sheet in ["Cloth", "Flaws", "Panels", "Cutting list", "Claim"] {
    tab.click(sheet)
    expect not tab.overflows_horizontally(css("html"))
  }
}

test "a double click takes away no more than one click does" {
  set_time_limit(120s)
  button = each("Remove A", "Remove B", "Remove C", "Unpin", "Done", "New bolt")
  (once, twice) = (open_tab("/"), open_tab("/", browser: "workroom"))
  for tab in [once, twice] {
    tab.click("Panels")
    tab.click("Flaw 2")
  }

  once.click(button)
  twice.double_click(button)
  expect twice.stored(:local, "job") == once.stored(:local, "job")
}

test "random use never breaks the page" {
  set_time_limit(5m)
  tab = open_tab("/")
  tab.click(each("Cloth", "Panels", "Cutting list", "Claim"))
  tab.run_random_steps(60)
}
