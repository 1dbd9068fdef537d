import test_tabs { BrowserTab, css }
import ../helpers { open_with, table_rows }
import ../rules/cloth { Cloth, Repeat }
import ../rules/example { example_job }
import ../rules/flaw { Flaw }
import ../rules/job { Job }
import ../rules/panel { pieces_of }
import ../rules/samples { panels_of, plain_job }
import ../rules/tick { Tick }

with test_tabs

// Nothing in the open list is cut short or has to be scrolled sideways to, except a panel's name.
fn expect_whole(tab: BrowserTab) {
  expect not tab.overflows_horizontally(
    css(".listing td:not([data-label=Panel]), .listing th span")
  )
  expect not tab.overflows_horizontally(css("html, .listing"))

  // Each unit is in an amount, and each amount is on one line.
  words = tab.texts(css(".listing td")).join(" ").split(' ').list()
  units = words.count(word => word is "m" | "cm")
  expect tab.count(css(".amount")) == units
  expect units == 0 or tab.bounding_boxes(css(".amount")).all(box => box.height < 24.0)
}

test "on a tablet, or a phone held sideways, the lists show where each piece and flaw is" {
  set_time_limit(5m)
  (width, height) = each((820, 1180), (844, 390), (1024, 768))
  (job, row) = each(
    (example_job, "A1 |  | Cloak back | 0.06 m to 2.21 m"),
    (plain_job(3000, [(215, 136, 12)]), "A6 |  | Skirt | 10.75 m to 12.90 m"),
    (plain_job(20_000, [(215, 136, 93)]), "A93 |  | Skirt | 197.80 m to 199.95 m"),
  )
  tab = open_with(job, screen: (width, height), is_touch: true)
  expect_whole(tab)
  tab.click("Cutting list")
  tab.press_in(css("#cuts"), "end")
  expect tab.texts(css("#cuts th"))[3] == "From the cut end"
  expect table_rows(tab, "#cuts").any(shown => shown.starts_with(row))
  expect_whole(tab)
}

// The longest measures that there can be, and each kind of note, some with several flaws or marks.
fn widest_job() -> Job {
  var panels = panels_of([(200, 100, 5), (20_000, 400, 1), (20_000, 100, 1)])
  panels[0].name = "Cloak front, for the second understudy in the last act"
  minor = Flaw { number: 100, is_visible: false, along: 19_990, across: 100, length: 5, width: 300 }
  streak = Flaw { number: 103, kind: :misweave, along: 19_700, across: 100, length: 5, width: 5 }
  Job {
    cloth: Cloth {
      length: 20_000,
      width: 400,
      along: Repeat { step: 200, first: 19_600 },
      across: Repeat { step: 100, first: 100 },
    },
    flaws: [
      minor,
      Flaw { ..minor, number: 101 },
      Flaw { ..minor, number: 102 },
      streak,
      Flaw { ..streak, number: 104 },
      Flaw { ..streak, number: 105, along: 20_000, across: 20_000, length: 20_000, width: 400 },
    ],
    panels,
    ticks: [Tick { piece: pieces_of(panels)[0], along: 19_600, across: 100 }],
  }
}

test "at any width, by touch or by mouse, both lists show all but a long name whole" {
  set_time_limit(5m)
  tab = open_with(widest_job(), screen: (1280, 2400), is_touch: each(false, true))
  tab.click(each("Flaws", "Cutting list"))
  expect tab.count(css(".listing tbody tr")) >= 6

  // The layout changes just past 768 pixels, and at 1,152.
  for width in List.filled_by(20, i => 320 + 64 * i) + [769, 1151, 2560] {
    tab.resize(width, 2400)
    expect_whole(tab)
  }
}
