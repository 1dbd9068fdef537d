import json
import test_tabs { BrowserTab, css, open_tab }
import ../helpers { figures, open_file, open_with, tick }
import ../rules/job { Job }
import ../rules/samples { cloaks, snag }

with test_tabs

const two_snags = Job { ..cloaks, flaws: [snag(1, 110), snag(2, 120)] }

test "a new bolt replaces the example at once, and starts at its cloth" {
  tab = open_tab("/")
  tab.click("New bolt")
  expect figures(tab) == ["0 of 0", "0.00 m", "0.00 m"] and tab.value("Name of the cloth") == ""
}

test "the buyer's own work is only replaced if she agrees, and the keys can undo that" {
  tab = open_with(two_snags)
  tab.click("New bolt")
  tab.click("Cancel")
  expect figures(tab)[0] == "2 of 3"
  tab.click("New bolt")
  tab.click("Replace")
  expect figures(tab)[0] == "0 of 0"
  tab.press("ctrl+z")
  expect figures(tab)[0] == "2 of 3"
  tab.press("ctrl+shift+z")
  expect figures(tab)[0] == "0 of 0"
}

test "a saved file opens in another browser" {
  tab = open_with(two_snags)
  tab.click("Save")
  file = tab.downloads()[0]
  expect file.name == "Gold damask.json"

  other = open_tab("/", browser: "workroom")
  open_file(other, file.text())
  expect figures(other) == ["2 of 3", "1.40 m", "3.00 m"]
}

test "a file only replaces the buyer's own work if she agrees" {
  tab = open_with(two_snags)
  open_file(tab, json.encode(cloaks))
  tab.click("Cancel")
  expect figures(tab)[0] == "2 of 3"
  open_file(tab, json.encode(cloaks))
  tab.click("Replace")
  expect figures(tab)[0] == "3 of 3"
}

test "a file with two cuts that overlap isn't opened" {
  tab = open_with(cloaks)
  tick(tab, ["A1", "A2"])
  tab.click("Save")
  other = open_tab("/", browser: "workroom")
  open_file(other, tab.downloads()[0].text().replace(`"along":300`, `"along":250`))
  expect other.is_visible("That file isn't a saved bolt, so nothing was changed.")
  expect other.count(css("#bolt .flaw")) == 5
}

test "a damaged file changes nothing" {
  (sound, damaged) = each(
    (`"cloth"`, `"x"`),
    (`"step":50`, `"step":0`),
    (`"hem":29`, `"hem":290`),
    (`"number":2`, `"number":1`),
    (`"number":2`, `"number":72057594037927936`),
    (`"length":1000`, `"length":0`),
  )
  tab = open_tab("/")
  open_file(tab, json.encode(two_snags).replace(sound, damaged))
  expect tab.is_visible("That file isn't a saved bolt, so nothing was changed.")
  expect tab.count(css("#bolt .flaw")) == 5
}
