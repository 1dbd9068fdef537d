// What the page tests share.
import json
import test_tabs { BrowserTab, css, open_blank_tab, open_tab }
import ./rules/job { Job, Order }
import ./rules/units { Metres }

// Opens the page with this job saved, and then presses the tab or button that `at` names, if any.
// `in_chromium` is for a test that relies on a real browser, but wouldn't move to one by itself.
pub fn open_with(
  job: Job,
  at: Str = "",
  screen: (Int, Int)? = none,
  is_touch: Bool = false,
  language: Str = "en-US",
  in_chromium: Bool = false,
) -> BrowserTab {
  tab = open_blank_tab()
  if is_touch { tab.add_touch_screen() }
  if screen is some((width, height)) { tab.resize(width, height) }
  tab.set_language(language)

  // No step asks for Chromium outright, but the simulated browser can't do this one.
  if in_chromium { tab.set_reduced_motion(true) }

  tab.store(:local, "job", json.encode(job))
  tab.visit("/")
  if not at.is_empty() { tab.click(at) }
  tab
}

// After a change, the pieces slide to their new places, and can't be measured until they get there.
pub fn stop_pieces_sliding(tab: BrowserTab) { tab.set_reduced_motion(true) }

// Chooses a file that has this text, as Open does.
pub fn open_file(tab: BrowserTab, text: Str) {
  tab.add_file("bolt.json", "application/json", text.bytes)
  tab.type(css("input[type=file]"), "bolt.json")
}

// Saves the job to a file, and opens that in another browser.
pub fn passed_on(tab: BrowserTab) -> BrowserTab {
  tab.click("Save")
  other = open_tab("/", browser: "workroom")
  open_file(other, tab.downloads()[0].text())
  other
}

// The panels that can be cut, the extra cloth and the request.
pub fn figures(tab: BrowserTab) -> List<Text> { tab.texts(css(".verdict .figure")) }

// Each of those figures, followed by the note under it.
pub fn verdict(tab: BrowserTab) -> List<Text> { tab.texts(css(".verdict dd")) }

// Reads boxes back from a drawing of the cloaks' bolt, as along, across, length and width in cm.
pub fn measured(tab: BrowserTab, drawing: Str, part: Str) -> List<List<Int>> {
  if tab.count(css("{drawing} {part}")) == 0 { return [] }
  frame = tab.bounding_box(css(drawing))
  tab.bounding_boxes(css("{drawing} {part}")).map(box => {
    pixels = [box.x - frame.x, box.y - frame.y, box.width, box.height]
    pixels.map(it => (it * 100.0 / frame.height).round().to_int() else panic("no height"))
  })
}

pub fn table_rows(tab: BrowserTab, table: Str) -> List<Text> {
  cells = tab.texts(css("{table} tbody :is(td, th)"))
  cells.chunks(tab.count(css("{table} thead th"))).map(row => row.join(" | "))
}

// Types into each field, and then leaves it.
pub fn enter(tab: BrowserTab, entries: [(Str, Str)]) {
  for (field, text) in entries {
    tab.type(field, text)
    tab.press("tab")
  }
}

// All that the page has refused, wherever it says so. A warning is about something that it took.
pub fn messages(tab: BrowserTab) -> List<Text> {
  shown = tab.texts(css("[role=alert]:not(.warning), #notices [role=status], .toast"))
  shown.filter(text => not text.is_blank()) + tab.browser_messages()
}

// Ticks or unticks the cutting list's rows for these marks, which must each have just one.
pub fn tick(tab: BrowserTab, marks: [Str]) {
  tab.click("Cutting list")
  for mark in marks { tab.click(css("#cuts input[aria-label^='Cut {mark} ']")) }
}

// Pins a square flaw by its measurements, and goes back to the cutting list.
pub fn pin(tab: BrowserTab, along: Int, across: Int, size: Int, is_visible: Bool = true) {
  tab.click("Flaws")
  tab.click("Pin by measurement")
  if not is_visible { tab.click("Shows from the audience") }
  enter(tab, [
    ("Along m", "{Metres.units(along)}"),
    ("Across cm", "{across}"),
    ("Length cm", "{size}"),
    ("Width cm", "{size}"),
  ])
  tab.click("Pin it")
  tab.click("Cutting list")
}

// The open cutting list's boxes, as in "[x] A1 at 0.00 m, 0 cm".
pub fn boxes_of(tab: BrowserTab) -> List<Text> {
  List.filled_by(tab.count(css("#cuts input")), i => {
    box = css("#cuts tbody tr:nth-child({i + 1} of :has(input)) input")
    name = (tab.attribute(box, "aria-label") else "").replace("Cut ", "")
    if tab.is_checked(box) { "[x] {name}" } else { "[ ] {name}" }
  })
}

pub fn ticked(tab: BrowserTab) -> List<Text> { boxes_of(tab).filter(box => box.starts_with("[x]")) }

pub fn notes_of(tab: BrowserTab) -> List<Text> { tab.texts(css("#cuts td.wrap")) }
