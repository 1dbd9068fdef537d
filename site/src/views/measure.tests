import test_tabs { BrowserTab, css, open_tab, role }
import ../helpers { enter, measured, messages, open_with }
import ../rules/example { example_job }
import ../rules/samples { cloaks, snagged_cloaks }

with test_tabs

// `limits` has the number just below the range, its two ends, and the number just above it.
data Case { field: Text, limits: List<Text>, message: Text }

const lengths: List<Text> = ["0", "1", "20000", "20001"]
const distances: List<Text> = ["-1", "0", "20000", "20001"]
const widths: List<Text> = ["0", "1", "400", "401"]

fn case(field: Str, limits: [Text], message: Str) -> Case { Case { field, limits, message } }

fn flaw_cases(flaw: Str) -> List<Case> {
  [
    case(
      "Along m",
      ["-0.01", "0", "200", "200.01"],
      "{flaw}: Along takes metres from 0 to 200, with up to two decimals.",
    ),
    case("Across cm", distances, "{flaw}: Across takes whole centimetres from 0 to 20,000."),
    case("Length cm", lengths, "{flaw}: Length takes whole centimetres from 1 to 20,000."),
    case("Width cm", widths, "{flaw}: Width takes whole centimetres from 1 to 400."),
  ]
}

// The fields for numbers that a press on this button brings up.
fn cases_behind(button: Str) -> List<Case> {
  hem = "The hem has to be shorter than the panel."
  match button {
    "Cloth" => [
      case(
        "Length delivered m",
        ["0", "0.01", "200", "200.01"],
        "Length delivered takes metres from 0.01 to 200, with up to two decimals.",
      ),
      case("Usable width cm", widths, "Usable width takes whole centimetres from 1 to 400."),
      case(
        "Repeat along cm",
        lengths,
        "Repeat along takes whole centimetres from 1 to 20,000, or a blank.",
      ),
      case(
        "First match along cm",
        distances,
        "First match along takes whole centimetres from 0 to 20,000.",
      ),
      case(
        "Repeat across cm",
        lengths,
        "Repeat across takes whole centimetres from 1 to 20,000, or a blank.",
      ),
      case(
        "First match across cm",
        distances,
        "First match across takes whole centimetres from 0 to 20,000.",
      ),
    ]
    "Panels" => [
      case(
        "How many of A",
        ["0", "1", "200", "201"],
        "How many of A takes a whole number of pieces from 1 to 200.",
      ),
      case(
        "Length of A",
        ["29", "30", "20000", "20001"],
        "Length of A takes whole centimetres from 30 to 20,000. {hem}",
      ),
      case("Width of A", widths, "Width of A takes whole centimetres from 1 to 400."),
      case(
        "Hem of A",
        ["-1", "0", "289", "290"],
        "Hem of A takes whole centimetres from 0 to 289. {hem}",
      ),
    ]
    "Claim" => [
      case(
        "Price per metre",
        ["-0.01", "0", "1000000", "1000000.01"],
        "Price per metre takes an amount in EUR from 0 to 1,000,000, with up to two decimals, or a blank.",
      ),
    ]
    "Flaw 1" => flaw_cases("Flaw 1")
    "Pin by measurement" => flaw_cases("New flaw")
    else => []
  }
}

fn covers_a_field(tab: BrowserTab) -> Bool {
  fields = tab.bounding_boxes(css("input, select"))
  tab.bounding_boxes(css("[role=alert]")).any(box => fields.any(field => field.overlaps(box)))
}

test "every field for a number says what it takes, and takes just that" {
  set_time_limit(5m)
  button = each("Cloth", "Flaws", "Panels", "Cutting list", "Claim", "Flaw 1", "Pin by measurement")
  tab = open_with(snagged_cloaks, at: button)
  cases = cases_behind(button)
  expect tab.count(css("input[inputmode], input[type=number]")) == cases.size

  for Case { field, limits, message } in cases {
    before = tab.value(field)
    too_fine: Text = if message.contains("whole") { "32.5" } else { "0.1234" }
    for (refused, accepted) in [
      (limits[0], limits[1]),
      (limits[3], limits[2]),
      (too_fine, before),
    ] {
      saved = tab.stored(:local, "job")
      enter(tab, [(field, refused)])
      expect messages(tab) == [message] and not covers_a_field(tab)
      expect tab.stored(:local, "job") == saved
      enter(tab, [(field, accepted)])
      expect messages(tab) == []
    }

    enter(tab, [(field, "")])
    expect messages(tab).is_empty() == message.contains("or a blank")
    enter(tab, [(field, before)])
    expect messages(tab) == []
  }
}

test "messages don't pile up over the fields, and each goes with its own mistake" {
  set_time_limit(5m)
  button = each("Cloth", "Panels", "Flaw 1", "Pin by measurement")
  tab = open_with(snagged_cloaks, at: button)
  cases = cases_behind(button)
  for it in cases { enter(tab, [(it.field, "wide"), (it.field, "wider")]) }
  for width in [360, 1280] {
    tab.resize(width, 800)
    expect not covers_a_field(tab) and not tab.overflows_horizontally(css("html"))
  }

  for i, it in cases {
    expect messages(tab) == cases[i..].map(left => left.message)
    enter(tab, [(it.field, if it.field == "Length of A" { "290" } else { "40" })])
  }

  expect messages(tab) == []
}

test "a number can be written as the buyer's language writes it" {
  tab = open_with(cloaks, language: "de")
  tab.click("Cloth")
  enter(tab, [("Length delivered m", " 9,5 "), ("Usable width cm", "１２０")])
  expect tab.has_text(css(".cutting-table hgroup"), "9.50 m × 120 cm.") and messages(tab) == []
  enter(tab, [("Usable width cm", "1,000")])
  expect messages(tab) == ["Usable width takes whole centimetres from 1 to 400."]
}

test "a refusal is still seen if the press that ended the entry takes its field away" {
  message: Text = "Usable width takes whole centimetres from 1 to 400."
  tab = open_with(snagged_cloaks, at: "Cloth")
  tab.type("Usable width cm", "0")
  tab.click("Panels")
  expect messages(tab) == [message] and not covers_a_field(tab)
  tab.click("Cloth")
  expect messages(tab) == [message] and not tab.is_visible("Dismiss")
  tab.click("Claim")
  tab.click("Dismiss")
  expect messages(tab) == []
}

test "several refusals are gathered under the tabs, and are dismissed together" {
  tab = open_with(example_job, at: "Panels")
  enter(tab, [("Width of A", "0"), ("How many of B", "201")])
  tab.click("Cloth")
  expect tab.texts(css(".elsewhere :is(b, p)")) == [
    "Some entries were refused",
    "Width of A takes whole centimetres from 1 to 400.",
    "How many of B takes a whole number of pieces from 1 to 200.",
  ]

  tab.click("Dismiss")
  tab.click("Panels")
  expect messages(tab) == []
  expect tab.value("Width of A") == "136" and tab.value("How many of B") == "2"
}

test "a message goes with the bolt, the panel, the flaw or the value that it was about" {
  (button, field, remover) = each(
    ("Cloth", "Usable width cm", "New bolt"),
    ("Panels", "Width of B", "Remove B"),
    ("Flaw 1", "Width cm", "Unpin"),
    ("Pin by measurement", "Width cm", "Cancel"),
    ("Cloth", "Usable width cm", "Undo"),
  )
  tab = open_tab("/")
  tab.click(button)
  if remover == "Undo" { enter(tab, [(field, "150")]) }
  enter(tab, [(field, "0")])
  expect messages(tab).size == 1
  tab.click(remover)
  expect messages(tab) == []
}

test "a new line doesn't inherit the message of one that was undone" {
  tab = open_with(snagged_cloaks, at: "Panels")
  tab.click("Add a skirt panel")
  enter(tab, [("Width of B", "0")])
  tab.click("Undo")
  tab.click("Add a skirt panel")
  expect messages(tab) == []
}

test "a message stays while its line or flaw does, and goes with it by Undo or Redo too" {
  set_time_limit(120s)
  (is_flaw, step) = (each(false, true), each("Undo", "Redo"))
  (adder, remover, field) = if is_flaw {
    (css("#bolt"), "Unpin", "Width cm")
  } else {
    (role(:button, "Add a skirt panel"), "Remove B", "Width of B")
  }

  tab = open_with(snagged_cloaks, at: "Panels")
  tab.click(adder)
  if step == "Redo" {
    for button in [remover, "Undo"] { tab.click(button) }
  }

  enter(tab, [(field, "0")])
  expect messages(tab).size == 1
  tab.click(step)
  expect messages(tab) == []

  tab.click(adder)
  enter(tab, [(field, "0")])
  tab.click("Add a cloak panel")
  expect messages(tab).size == 1
}

test "a new flaw isn't pinned until its refused measure is put right" {
  tab = open_with(snagged_cloaks, at: "Pin by measurement")
  tab.type("Width cm", "2.5")
  tab.press("enter")
  tab.click("Pin it")
  expect messages(tab) == ["New flaw: Width takes whole centimetres from 1 to 400."]
  expect tab.value("Width cm") == "2.5"
  tab.type("Width cm", "25")
  tab.press("enter")
  expect measured(tab, "#bolt", ".flaw") == [[110, 40, 10, 5], [0, 0, 3, 25]]
  expect messages(tab) == []
}

test "a new flaw can be canceled straight after a slip" {
  tab = open_with(snagged_cloaks, at: "Pin by measurement")
  tab.type("Along m", "two")
  tab.click("Cancel")
  expect not tab.is_visible("Cancel") and messages(tab) == []
}

test "a field shows the value that's in use, after Enter, Undo or a reload" {
  tab = open_with(snagged_cloaks, at: "Cloth")
  for (typed, shown) in [("32", "32"), ("32.5", "32"), ("1", ""), ("1", ""), ("40", "40")] {
    tab.type("Repeat along cm", typed)
    tab.press("enter")
    expect tab.value("Repeat along cm") == shown
  }

  tab.click("Undo")
  expect tab.value("Repeat along cm") == ""
  tab.click("Redo")
  tab.type("Repeat along cm", "7.5")
  tab.reload()
  tab.click("Cloth")
  expect tab.value("Repeat along cm") == "40" and tab.value("Length delivered m") == "10.00"
  expect messages(tab) == []
}
