import test_tabs { BrowserTab, css }
import ../helpers { open_on_screen, plain_job, rows_of }
import ../rules/example { example_job }

with test_tabs

// Nothing in the open list is cut short or has to be scrolled sideways to, except a panel's name.
fn expect_whole(tab: BrowserTab) {
  expect not tab.overflows_horizontally(css(".listing td:not([data-label=Panel])"))
  expect not tab.overflows_horizontally(css(".listing th span"))
  expect not tab.overflows_horizontally(css("html, .listing"))
}

test "on a tablet, or a phone held sideways, the lists show where each piece and flaw is" {
  set_time_limit(5m)
  (width, height) = each((820, 1180), (844, 390), (1024, 768))
  (job, row) = each(
    (example_job, "A1 |  | Cloak back | 0.06 m to 2.21 m"),
    (plain_job(3000, [(215, 136, 12)]), "A6 |  | Skirt | 10.75 m to 12.90 m"),
    (plain_job(20_000, [(215, 136, 93)]), "A93 |  | Skirt | 197.80 m to 199.95 m"),
  )
  tab = open_on_screen(job, width, height, is_touch: true)
  expect_whole(tab)
  tab.click("Cutting list")
  tab.press_in(css("#cuts"), "end")
  expect tab.texts(css("#cuts th"))[3] == "From the cut end"
  expect rows_of(tab, "#cuts").any(shown => shown.starts_with(row))
  expect_whole(tab)
}
