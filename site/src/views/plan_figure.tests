import test_tabs { BoundingBox, BrowserTab, css }
import ../helpers { figures, open_with, speck, wide_cloaks }
import ../rules/job { Job }
import ../rules/panel { Panel }

with test_tabs

const chorus = Job {
  ..wide_cloaks,
  cloth: Cloth { ..wide_cloaks.cloth, length: 6000 },
  flaws: [speck(1, 110)],
  panels: [Panel { ..wide_cloaks.panels[0], quantity: 18 }],
}

fn boxes(tab: BrowserTab, selector: Str) -> List<BoundingBox> {
  if tab.count(css(selector)) == 0 { [] } else { tab.bounding_boxes(css(selector)) }
}

fn is_inside(inner: BoundingBox, outer: BoundingBox) -> Bool {
  inner.x >= outer.x - 0.5
    and inner.y >= outer.y - 0.5
    and inner.x + inner.width <= outer.x + outer.width + 0.5
    and inner.y + inner.height <= outer.y + outer.height + 0.5
}

// The marks that are whole, and in type of ten pixels or more, whose line is eleven high.
fn readable_marks(tab: BrowserTab, figure: Str) -> Set<Text> {
  panels = boxes(tab, "{figure} .tissue")
  marks = tab.texts(css("{figure} .tissue b"))
  var readable = Set<Text>()
  for i, box in boxes(tab, "{figure} .tissue b") {
    if box.height >= 11.0 and panels.any(panel => is_inside(box, panel)) { readable.add(marks[i]) }
  }

  readable
}

test "all the marks on a long bolt can be read, on the screen and in print" {
  tab = open_with(chorus)
  expect figures(tab) == ["18 of 18", "1.50 m", "1.50 m"]
  expect tab.is_visible("55.40 m needed, against 53.90 m if flawless")

  (sheet, figure) = each(("Claim", "#plan-1"), ("Claim", "#plan-2"), ("Cutting list", "#plan-1"))
  tab.click(sheet)
  marks = Set.of(List.filled_by(18, i => "A{i + 1}"))
  expect readable_marks(tab, figure) == marks
  tab.resize(700, 1000)
  tab.set_printing(true)
  expect readable_marks(tab, figure) == marks
}
