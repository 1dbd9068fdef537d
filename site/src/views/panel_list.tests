import test_tabs { BrowserTab, css }
import ../helpers { cloaks, enter, figures, measured, open_with }

with test_tabs

fn open_panels() -> BrowserTab {
  tab = open_with(cloaks)
  tab.set_reduced_motion(true)
  tab.click("Panels")
  tab
}

test "a new panel is drawn at the size that's typed" {
  tab = open_panels()
  tab.click("Remove A")
  expect figures(tab) == ["0 of 0", "0.00 m", "0.00 m"]
  tab.click("Add a skirt panel")
  expect tab.is_focused("Name of A")
  enter(tab, [
    ("Name of A", "Gore"), ("How many of A", "3"), ("Length of A", "130"), ("Width of A", "45"),
    ("Hem of A", "20"),
  ])
  expect measured(tab, "#bolt", ".tissue") == [[0, 0, 130, 45], [0, 50, 130, 45], [150, 0, 130, 45]]
  expect measured(tab, "#bolt", ".hem")[0] == [110, 0, 20, 45]
  expect tab.texts(css("#bolt .caption span")) == ["Gore", "Gore", "Gore"]
}

test "each line says whether its pieces fit" {
  tab = open_panels()
  tab.click("Add a cloak panel")
  tab.click("Add a skirt panel")
  enter(tab, [("How many of A", "5"), ("Width of B", "101"), ("Length of C", "100")])
  expect tab.texts(css("#panels .status")) == ["2 missing", "Too wide", "All placed"]
  expect tab.is_visible("Missing: A4, A5, B1")
  tab.click("Remove B")
  expect tab.value("Name of B") == "Skirt" and figures(tab)[0] == "4 of 6"
}

test "a double click removes one line, and not the one that moves up into its place" {
  tab = open_panels()
  tab.click("Add a skirt panel")
  tab.double_click("Remove A")
  expect tab.texts(css("#bolt .caption span")) == ["Skirt"]
}

test "a size that makes no sense is turned down" {
  tab = open_panels()
  (field, typed, range) =
    each(("Hem of A", "290", "0 to 289"), ("Length of A", "29", "30 to 20,000"))
  enter(tab, [(field, typed)])
  expect tab.is_visible(
    "{field} takes whole centimetres from {range}. The hem has to be shorter than the panel."
  )
  expect tab.value("Hem of A") == "29" and tab.value("Length of A") == "290"
  enter(tab, [("How many of A", "0"), ("Width of A", "wide")])
  expect tab.is_disabled("Undo")
}
