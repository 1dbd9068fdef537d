import test_tabs { css, open_tab }

with test_tabs

test "the cloth zooms to three times its length and back, and no further" {
  tab = open_tab("/")
  at_first = tab.bounding_box(css("#bolt")).width
  expect tab.is_disabled("Zoom out") and not tab.is_disabled("Zoom in")

  for _ in 0..2 { tab.click("Zoom in") }
  expect (tab.bounding_box(css("#bolt")).width - 3.0 * at_first).abs() < 1.0
  expect tab.is_disabled("Zoom in")

  for _ in 0..2 { tab.click("Zoom out") }
  expect tab.bounding_box(css("#bolt")).width == at_first
}
