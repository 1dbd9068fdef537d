import test_tabs { BrowserTab, css }
import ../helpers {
  enter, figures, measured, messages, open_with, passed_on, stop_pieces_sliding, table_rows, tick,
  ticked,
}
import ../rules/example { example_job }
import ../rules/flaw { Flaw }
import ../rules/job { Job }
import ../rules/panel { letter_of }
import ../rules/samples { cloaks, plain_job }

// Most of these tests ask for Chromium, since the list scrolls and moves the cursor as it's edited.
with test_tabs

test "a new panel is drawn at the size that's typed" {
  tab = open_with(cloaks, at: "Panels")
  stop_pieces_sliding(tab)
  tab.click("Remove A")
  expect figures(tab) == ["0 of 0", "0.00 m", "0.00 m"]
  tab.click("Add a skirt panel")
  expect tab.is_focused("Name of A")
  enter(tab, [
    ("Name of A", "Gore"), ("How many of A", "3"), ("Length of A", "130"), ("Width of A", "45"),
    ("Hem of A", "20"),
  ])
  expect measured(tab, "#bolt", ".tissue") == [[0, 0, 130, 45], [0, 50, 130, 45], [150, 0, 130, 45]]
  expect measured(tab, "#bolt", ".hem")[0] == [110, 0, 20, 45]
  expect tab.texts(css("#bolt .caption span")) == ["Gore", "Gore", "Gore"]
}

test "each line says whether its pieces fit" {
  tab = open_with(cloaks, at: "Panels", in_chromium: true)
  tab.click("Add a cloak panel")
  tab.click("Add a skirt panel")
  enter(tab, [("How many of A", "5"), ("Width of B", "101"), ("Length of C", "100")])
  expect tab.texts(css("#panels .status")) == ["2 missing", "Too wide", "All placed"]
  expect tab.is_visible("Missing: A4, A5, B1")
  tab.click("Remove B")
  expect tab.value("Name of B") == "Skirt" and figures(tab)[0] == "4 of 6"
}

test "a double click removes one line, and not the one that moves up into its place" {
  tab = open_with(cloaks, at: "Panels", in_chromium: true)
  tab.click("Add a skirt panel")
  tab.double_click("Remove A")
  expect tab.texts(css("#bolt .caption span")) == ["Skirt"]
}

test "a size that makes no sense is turned down" {
  tab = open_with(cloaks, at: "Panels", in_chromium: true)
  (field, typed, range) =
    each(("Hem of A", "290", "0 to 289"), ("Length of A", "29", "30 to 20,000"))
  enter(tab, [(field, typed)])
  expect tab.is_visible(
    "{field} takes whole centimetres from {range}. The hem has to be shorter than the panel."
  )
  expect tab.value("Hem of A") == "29" and tab.value("Length of A") == "290"
  enter(tab, [("How many of A", "0"), ("Width of A", "wide")])
  expect tab.is_disabled("Undo")
}

// Each line's letter and one of its fields, from the top.
fn column_of(tab: BrowserTab, field: Str) -> List<Text> {
  tab.texts(css("#panels .mark")).map(letter => "{letter} {tab.value("{field} of {letter}")}")
}

fn sizes_of(tab: BrowserTab, letter: Str) -> List<Text> {
  ["How many", "Length", "Width", "Hem"].map(field => tab.value("{field} of {letter}"))
}

test "a copy goes below its original, is counted, and is one step to undo" {
  set_time_limit(120s)
  tab = open_with(example_job, at: "Panels", in_chromium: true)
  tab.click("Copy A")
  four: List<Text> = ["A Cloak back", "B Cloak back", "C Cloak front", "D Skirt"]
  expect column_of(tab, "Name") == four and tab.is_focused("Name of B")
  expect ["B", "C", "D"].map(letter => sizes_of(tab, letter).join(" "))
    == ["1 215 136 14", "2 190 66 14", "6 122 66 12"]
  expect figures(tab) == ["7 of 10", "1.90 m", "2.24 m"]
  expect tab.is_visible("The bolt was short anyway, so buy 1.19 m more")
  expect tab.texts(css("#panels .status")) == ["All placed", "1 missing", "All placed", "2 missing"]

  tab.click("Undo")
  expect column_of(tab, "Name") == ["A Cloak back", "B Cloak front", "C Skirt"]
  expect figures(tab) == ["7 of 9", "1.87 m", "1.92 m"] and tab.is_disabled("Undo")
  tab.click("Redo")
  expect column_of(tab, "Name") == four
}

test "changing a copy or removing its original leaves the other alone" {
  set_time_limit(120s)
  tab = open_with(plain_job(1000, [(200, 140, 2), (100, 140, 1)]), at: "Panels", in_chromium: true)
  tab.click("Copy A")
  enter(tab, [("Length of B", "150")])
  expect column_of(tab, "Length") == ["A 200", "B 150", "C 100"] and figures(tab)[0] == "5 of 5"
  tab.click("Cutting list")
  expect tab.texts(css(".extent")) == ["8.00 m"]
  expect tab.texts(css("#cuts .mark")).sorted() == ["A1", "A2", "B1", "B2", "C1"]

  tab.click("Panels")
  tab.click("Remove A")
  expect column_of(tab, "Length") == ["A 150", "B 100"]
  tab.click("Cutting list")
  expect tab.texts(css(".extent")) == ["4.00 m"]
}

test "a copy's pieces are counted in the claim" {
  flaw = Flaw { number: 1, along: 190, across: 50, length: 3, width: 3 }
  tab = open_with(
    Job { ..plain_job(600, [(200, 140, 2)]), flaws: [flaw] },
    at: "Panels",
    in_chromium: true,
  )
  expect figures(tab) == ["2 of 2", "1.93 m", "1.93 m"]
  tab.click("Copy A")
  expect figures(tab) == ["2 of 4", "1.93 m", "2.00 m"]
  expect tab.is_visible("The bolt was short anyway, so buy 2.00 m more")
  tab.click("Claim")
  expect tab.has_text(css(".paper"), "We need 4 panels.")
}

test "a copy of a line that's too wide is too wide" {
  tab = open_with(plain_job(500, [(100, 150, 2), (200, 140, 1)]), at: "Panels", in_chromium: true)
  tab.click("Copy A")
  expect tab.texts(css("#panels .status")) == ["Too wide", "Too wide", "All placed"]
  expect figures(tab) == ["1 of 5", "0.00 m", "0.00 m"] and tab.is_visible("Nothing to claim")
  expect tab.texts(css("#bolt .tissue b")) == ["C1"]
}

test "a length that was just typed is copied, and a double click makes one copy" {
  set_time_limit(120s)
  tab = open_with(example_job, at: "Panels", in_chromium: true)
  tab.type("Length of C", "130")
  tab.click("Copy C")
  expect column_of(tab, "Length") == ["A 215", "B 190", "C 130", "D 130"]
  tab.click("Undo")
  expect column_of(tab, "Length") == ["A 215", "B 190", "C 130"]
  tab.double_click("Copy B")
  expect column_of(tab, "Name") == ["A Cloak back", "B Cloak front", "C Cloak front", "D Skirt"]
  expect tab.is_focused("Name of C")
}

test "whatever was just typed stays with its line, whichever line is copied" {
  set_time_limit(120s)
  (field, a) = each(("Name", "Skirt"), ("How many", "2"), ("Hem", "10"))
  tab = open_with(plain_job(1000, [(200, 140, 2), (100, 140, 1)]), at: "Panels", in_chromium: true)
  tab.type("{field} of B", "7")
  tab.click("Copy A")
  expect column_of(tab, field) == ["A {a}", "B {a}", "C 7"] and tab.is_focused("Name of B")
  tab.type("{field} of B", "8")
  tab.click("Copy B")
  expect column_of(tab, field) == ["A {a}", "B 8", "C 8", "D 7"] and tab.is_focused("Name of C")
}

fn too_narrow(letter: Str) -> List<Text> {
  ["Width of {letter} takes whole centimetres from 1 to 400."]
}

test "a refused number isn't copied, and its message stays with its line" {
  set_time_limit(120s)
  (copied, letter) = each(("A", "C"), ("B", "B"), ("C", "B"))
  tab = open_with(example_job, at: "Panels", in_chromium: true)
  tab.resize(1280, 1200)
  tab.type("Width of B", "0")
  tab.click("Copy {copied}")
  expect tab.count(css("#panels .mark")) == 4 and tab.value("Width of C") == "66"
  expect messages(tab) == too_narrow(letter)
  expect tab.texts(css("#panels tr:has(.refusal) .mark")) == [letter]
  tab.click("Cloth")
  expect messages(tab) == too_narrow(letter)
}

test "a message follows its line when a copy is redone" {
  set_time_limit(120s)
  tab = open_with(example_job, at: "Panels", in_chromium: true)
  for button in ["Copy A", "Undo"] { tab.click(button) }
  enter(tab, [("Width of B", "0")])
  tab.click("Redo")
  expect messages(tab) == too_narrow("C")
}

test "a message isn't left beside another line when the last tick goes" {
  set_time_limit(120s)
  tab = open_with(example_job)
  tick(tab, ["A1"])
  tab.click("Panels")
  enter(tab, [("Width of C", "0")])
  tab.click("Copy A")
  expect messages(tab) == too_narrow("C")
  tick(tab, ["A1"])
  tab.click("Panels")
  expect messages(tab) == []
}

test "a long list keeps its order, and Add still adds at the bottom" {
  set_time_limit(5m)
  tab = open_with(
    plain_job(5000, List.filled_by(26, i => (101 + i, 140, 1))),
    at: "Panels",
    in_chromium: true,
  )
  tab.resize(1280, 2400)
  tab.click("Copy A")
  tab.click("Add a cloak panel")
  lengths = [101] + List.filled_by(26, i => 101 + i) + [190]
  expected = List.filled_by(28, line => "{letter_of(line)} {lengths[line]}")
  expect column_of(tab, "Length") == expected and expected[26] == "AA 126"

  other = passed_on(tab)
  other.resize(1280, 2400)
  tab.reload()
  for reopened in [tab, other] {
    reopened.click("Panels")
    expect column_of(reopened, "Length") == expected
  }
}

test "a copy of Z is lettered AA, in the list and in its mark" {
  set_time_limit(120s)
  job = plain_job(3000, List.filled(26, (100, 140, 1)))
  tab = open_with(job, at: "Panels", screen: (1280, 2400))
  tab.click("Copy Z")
  expect tab.is_focused("Name of AA") and figures(tab)[0] == "27 of 27"
  tab.click("Cutting list")
  expect table_rows(tab, "#cuts").last()
    == "AA1 |  | Skirt | 26.00 m to 27.00 m | 0 to 140 cm | 100 × 140 cm | Clear"
}

test "in a list that scrolls, each copy of the last copy comes into view with the cursor" {
  set_time_limit(5m)
  width = each(390, 1280)
  tab = open_with(
    plain_job(20_000, List.filled_by(100, i => (101 + i % 3, 140, 1))),
    at: "Panels",
    in_chromium: true,
  )
  tab.resize(width, 500)
  for line in 0..14 {
    tab.double_click("Copy {letter_of(line)}")
    name = "Name of {letter_of(line + 1)}"
    expect tab.is_focused(name) and -1.0 < tab.bounding_box(name).y < 480.0
  }

  expect figures(tab)[0] == "114 of 114"
}

test "while anything is ticked, a copy goes below its original under a new letter" {
  set_time_limit(5m)
  tab = open_with(example_job)
  tick(tab, ["A1", "C2"])
  tab.click("Panels")
  tab.click("Copy A")
  expect tab.is_focused("Name of D") and figures(tab)[1..] == ["1.90 m", "2.24 m"]
  enter(tab, [("Name of D", "Short cloak"), ("Length of D", "150")])
  tab.click("Add a cloak panel")
  expect messages(tab) == []

  other = passed_on(tab)
  tab.reload()
  for reopened in [tab, other] {
    reopened.click("Panels")
    expect column_of(reopened, "Length") == ["A 215", "D 150", "B 190", "C 122", "E 190"]
    reopened.click("Cutting list")
    expect ticked(reopened) == ["[x] A1 at 0.06 m, 0 cm", "[x] C2 at 4.22 m, 35 cm"]
  }

  for box in ["Cut A1 at 0.06 m, 0 cm", "Cut C2 at 4.22 m, 35 cm"] { tab.click(box) }
  tab.click("Panels")
  expect column_of(tab, "Name")
    == ["A Cloak back", "B Short cloak", "C Cloak front", "D Skirt", "E Cloak"]
}

test "Copy can be reached and pressed by keyboard" {
  tab = open_with(cloaks, at: "Panels", in_chromium: true)
  tab.press_in("Hem of A", "tab")
  expect tab.is_focused("Copy A")
  tab.press(each("enter", "space"))
  expect column_of(tab, "Name") == ["A Cloak", "B Cloak"] and tab.is_focused("Name of B")
}

test "on a wide screen, a name of 30 letters shows whole" {
  tab = open_with(cloaks, at: "Panels", in_chromium: true)
  tab.resize(1280, 900)
  name = each("Cloak front, second understudy", "CLOAK FRONT, SECOND UNDERSTUDY")
  enter(tab, [("Name of A", name)])
  expect not tab.overflows_horizontally("Name of A")
  expect not tab.overflows_horizontally(css("#panels td:has(#panel-0)"))
  enter(tab, [("Name of A", name.repeat(2))])
  expect tab.overflows_horizontally("Name of A")
}

test "on a phone, held either way, Copy and Remove are in view and large enough for a finger" {
  set_time_limit(120s)
  (width, height) = each((390, 844), (844, 390), (780, 360))
  tab = open_with(example_job, at: "Panels", screen: (width, height), is_touch: true)
  tab.type("Length of A", "130")
  tab.tap("Copy A")
  expect tab.value("Length of B") == "130" and tab.is_focused("Name of B")
  expect not tab.overflows_horizontally(css("html"))
    and not tab.overflows_horizontally(css("#panels"))

  buttons = tab.bounding_boxes(css(".line-actions button"))
  expect buttons.size == 8
  expect buttons.all(box => box.x >= 0.0 and box.x + box.width <= F64(width))
  expect buttons.all(box => box.width >= 44.0 and box.height >= 44.0)
}
