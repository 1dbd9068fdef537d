import test_tabs { BrowserTab, css, open_blank_tab }
import ./helpers { enter, open_with }
import ./rules/example { example_job }
import ./rules/samples { cloaks, snagged_cloaks }

with test_tabs

test "a width that was the last thing typed is kept when the page is reloaded" {
  tab = open_with(cloaks, at: "Cloth")
  tab.type("Usable width cm", "120")
  tab.reload()
  expect tab.has_text(css(".cutting-table hgroup"), "10.00 m × 120 cm.")
}

fn fields_behind(button: Str) -> List<Text> {
  match button {
    "Cloth" => [
      "Name of the cloth",
      "Length delivered m",
      "Usable width cm",
      "Repeat along cm",
      "First match along cm",
      "Repeat across cm",
      "First match across cm",
    ]
    "Flaw 1" => ["Along m", "Across cm", "Length cm", "Width cm"]
    "Panels" => ["Name of A", "How many of A", "Length of A", "Width of A", "Hem of A"]
    "Claim" => ["Mill", "Order reference", "Price per metre", "Currency", "Signed by"]
    else => []
  }
}

test "closing the page saves any field just as leaving the field does" {
  set_time_limit(5m)
  button = each("Cloth", "Flaw 1", "Panels", "Claim")
  fields = fields_behind(button)
  job = snagged_cloaks
  for field in fields {
    tab = open_with(job, at: button)
    expect tab.count(css("input:not([type=file], [type=checkbox])")) == fields.size
    enter(tab, [(field, "33")])
    saved = tab.stored(:local, "job")
    tab.click("Undo")
    tab.type(field, "33")
    tab.close()
    expect open_blank_tab().stored(:local, "job") == saved
  }
}

fn lengths(tab: BrowserTab) -> List<Text> {
  tab.texts(css("#panels .mark")).map(letter => tab.value("Length of {letter}"))
}

// The tests of these keys ask for Chromium, whose fields have an undo of their own.
test "Ctrl+Z takes a new line away, and leaves the entry before it alone" {
  set_time_limit(120s)
  (button, added) = each(("Copy C", "122"), ("Add a cloak panel", "190"))
  tab = open_with(example_job, at: "Panels", in_chromium: true)
  enter(tab, [("Length of A", "230")])
  tab.click(button)
  tab.press("ctrl+z")
  expect lengths(tab) == ["230", "190", "122"]
  tab.press("ctrl+shift+z")
  expect lengths(tab) == ["230", "190", "122", added]
}

test "Ctrl+Z keeps what Copy saved, and takes back only a half-typed name" {
  set_time_limit(120s)
  tab = open_with(example_job, at: "Panels", in_chromium: true)
  tab.type("Length of C", "130")
  tab.click("Copy C")
  tab.press("ctrl+z")
  expect lengths(tab) == ["215", "190", "130"]

  tab.click("Copy C")
  tab.press("x")
  expect tab.value("Name of D").contains("x")
  tab.press("ctrl+z")
  expect tab.value("Name of D") == "Skirt" and lengths(tab) == ["215", "190", "130", "130"]
}

// What's saved, and what these fields show.
fn state_of(tab: BrowserTab, fields: [Text]) -> (Text?, List<Text>) {
  (tab.stored(:local, "job"), fields.map(field => tab.value(field)))
}

test "in any field, the keys are Undo and Redo, unless that field has something half typed" {
  set_time_limit(5m)
  button = each("Cloth", "Flaw 1", "Panels", "Claim")
  fields = fields_behind(button)
  tab = open_with(snagged_cloaks, at: button, in_chromium: true)
  start = state_of(tab, fields)
  for at, field in fields {
    enter(tab, [(fields[(at + 1) % fields.size], "33")])
    entered = state_of(tab, fields)
    tab.press_in(field, "ctrl+z")
    expect state_of(tab, fields) == start
    tab.press("ctrl+shift+z")
    expect state_of(tab, fields) == entered and tab.is_focused(field)

    tab.type(field, "34")
    half_typed = state_of(tab, fields)
    tab.press("ctrl+shift+z")
    expect state_of(tab, fields) == half_typed
    tab.press("ctrl+z")
    expect state_of(tab, fields) == entered

    // Enter saves an entry and leaves the cursor in it, so it isn't half typed any more.
    tab.type(field, "35")
    tab.press("enter")
    confirmed = state_of(tab, fields)
    for key in ["1", "ctrl+z"] { tab.press(key) }
    expect state_of(tab, fields) == confirmed
    tab.press("ctrl+z")
    expect state_of(tab, fields) == entered

    // Nor is one that has been rubbed out again.
    for key in ["end", "7", "backspace", "ctrl+z", "tab"] { tab.press(key) }
    expect state_of(tab, fields) == start
  }
}

test "in a dialog, where Undo can't be pressed, the keys take back no entry in another field" {
  set_time_limit(120s)
  (sheet, field, opener) =
    each(("Cloth", "Usable width cm", "New bolt"), ("Pin by measurement", "Across cm", ""))
  tab = open_with(example_job, at: sheet, in_chromium: true)
  enter(tab, [(field, "33")])
  if not opener.is_empty() { tab.click(opener) }
  entered = state_of(tab, [field])
  for key in ["ctrl+z", "ctrl+z", "ctrl+shift+z"] {
    tab.press(key)
    expect state_of(tab, [field]) == entered
  }
}
