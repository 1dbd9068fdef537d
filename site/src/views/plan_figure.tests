import random
import test_tabs { BoundingBox, BrowserTab, css, open_tab }
import ../helpers { figures, open_with }
import ../rules/area { Area }
import ../rules/cloth { Cloth, Repeat }
import ../rules/example { example_job }
import ../rules/flaw { Flaw }
import ../rules/helpers as rule_helpers { plans_for }
import ../rules/job { Job }
import ../rules/layout { Layout }
import ../rules/panel { Panel, Shape }
import ../rules/samples { speck, wide_cloaks }

with test_tabs

const chorus = Job {
  ..wide_cloaks,
  cloth: Cloth { ..wide_cloaks.cloth, length: 6000 },
  flaws: [speck(1, 110)],
  panels: [Panel { ..wide_cloaks.panels[0], quantity: 18 }],
}

fn outlines(tab: BrowserTab, selector: Str) -> List<BoundingBox> {
  if tab.count(css(selector)) == 0 { [] } else { tab.bounding_boxes(css(selector)) }
}

fn is_inside(inner: BoundingBox, outer: BoundingBox) -> Bool {
  inner.x >= outer.x - 0.5
    and inner.y >= outer.y - 0.5
    and inner.x + inner.width <= outer.x + outer.width + 0.5
    and inner.y + inner.height <= outer.y + outer.height + 0.5
}

// The marks that are whole, and in type of ten pixels or more, whose line is eleven high.
fn readable_marks(tab: BrowserTab, figure: Str) -> Set<Text> {
  panels = outlines(tab, "{figure} .tissue")
  marks = tab.texts(css("{figure} .tissue b"))
  var readable = Set<Text>()
  for i, box in outlines(tab, "{figure} .tissue b") {
    if box.height >= 11.0 and panels.any(panel => is_inside(box, panel)) { readable.add(marks[i]) }
  }

  readable
}

test "all the marks on a long bolt can be read, on the screen and in print" {
  tab = open_with(chorus)
  expect figures(tab) == ["18 of 18", "1.50 m", "1.50 m"]
  expect tab.is_visible("55.40 m needed, against 53.90 m if flawless")

  (sheet, figure) = each(("Claim", "#plan-1"), ("Claim", "#plan-2"), ("Cutting list", "#plan-1"))
  tab.click(sheet)
  marks = Set.of(List.filled_by(18, i => "A{i + 1}"))
  expect readable_marks(tab, figure) == marks
  tab.resize(700, 1000)
  tab.set_printing(true)
  expect readable_marks(tab, figure) == marks
}

test "each row says which metres it shows, and new cloth is measured from its own start" {
  var job = chorus
  job.cloth.length = 3200
  tab = open_with(job, at: "Cutting list")
  expect tab.texts(css(".reach")) == [
    "0.00 m to 15.00 m",
    "15.00 m to 30.00 m",
    "30.00 m to 32.00 m",
    "New cloth, 0.00 m to 15.00 m",
    "New cloth, 15.00 m to 23.90 m",
  ]
  expect tab.texts(css(".extent")) == ["", "", "31.40 m", "", "23.90 m new"]
}

test "a panel or a flaw that crosses a break is in both rows" {
  selvedge = Flaw { ..speck(2, 1490), across: 138, length: 20 }
  tab = open_with(Job { ..chorus, flaws: chorus.flaws + [selvedge] })
  tab.click("Cutting list")
  expect tab.texts(css(".plan-row:nth-of-type(1) b")) == ["A1", "A2", "A3", "A4", "A5"]
  expect tab.texts(css(".plan-row:nth-of-type(2) b")) == ["A5", "A6", "A7", "A8", "A9", "A10"]
  expect tab.texts(css(".plan .pin")) == ["1", "2", "2"]
}

test "the example stays on one row" {
  tab = open_tab("/")
  tab.click("Cutting list")
  expect tab.count(css(".plan-row")) == 1
  tab.click("Claim")
  expect tab.count(css("#plan-1 .plan-row")) == 1 and tab.count(css("#plan-2 .plan-row")) == 1
}

test "each drawing is woven with its own pattern, which on new cloth starts at its end" {
  tab = open_with(example_job, at: "Claim")
  var ids = Set<Text>()
  for (drawing, start) in [
    ("#bolt", "6"), ("#plan-1 .delivered", "6"), ("#plan-1 .top-up", "0"),
    ("#plan-2 .delivered", "6"),
  ] {
    id = tab.attribute(css("{drawing} pattern"), "id") else panic("it has no id")
    expect tab.attribute(css("{drawing} .brocade > rect"), "fill") == "url(#{id})"
    expect tab.attribute(css("{drawing} pattern"), "x") == start
    ids.add(id)
  }

  expect ids.size == 4
}

// Bolts are short or long, and some need new cloth. Flaws may be streaks, crowd together, lie along
// the top edge or run off the cloth.
fn drawn_job(seed: Int) -> Job {
  var rng = random.new(u64(seed))
  length = 200 + rng.below([1000, 4000, 8000][seed % 3])
  width = [90, 140, 150, 400][rng.below(4)]
  crowd = [0, rng.below(length), length - 20][rng.below(3)]
  Job {
    cloth: Cloth {
      length,
      width,
      along: Repeat { step: 1 + rng.below(60) },
      across: Repeat { step: 10 },
    },
    flaws: List.filled_by([3, 12, 40][rng.below(3)], i => Flaw {
      number: i + 1,
      is_visible: rng.below(2) == 0,
      along: if i < 8 { rng.below(length) } else { crowd + rng.below(20) },
      across: rng.below(2) * rng.below(width),
      length: 1 + rng.below(if i == 0 { 3000 } else { 10 }),
      width: 1 + rng.below(10),
    }),
    panels: List.filled_by(1 + rng.below(3), _ => Panel {
      name: "Skirt",
      shape: Shape { length: 50 + rng.below(250), width: 15 + rng.below(75), hem: rng.below(30) },
      quantity: 1 + rng.below(2 + length / 300),
    }),
  }
}

// Joins the drawings of one cloth end to end, and expects them to show just what the layout has.
// `scale` is in pixels to the centimetre.
fn expect_true_to(layout: Layout, length: Int, tab: BrowserTab, drawings: Str, scale: F64) {
  cuts = layout.cuts
  hems = cuts.map(cut => Area { ..cut.area, along: cut.body().end(), length: cut.piece.shape.hem })
  parts = [
    (outlines(tab, "{drawings} .tissue"), cuts.map(cut => cut.area)),
    (outlines(tab, "{drawings} .hem").filter(box => box.width > 0.0), hems),
    (outlines(tab, "{drawings} .flaw"), layout.flaws.map(flaw => flaw.area())),
  ]
  (marks, mark_boxes) = (tab.texts(css("{drawings} b")), outlines(tab, "{drawings} b"))

  var from = 0
  for frame in outlines(tab, drawings) {
    shown = area_under(frame, frame, from, scale)
    expect shown.width == layout.cloth.width
    for (drawn, areas) in parts {
      here =
        drawn.filter(box => is_inside(box, frame)).map(box => area_under(box, frame, from, scale))
      wanted = areas
        .filter(area => area.overlaps(shown))
        .map(
          area => (
            max(area.along, from),
            min(area.end(), shown.end()),
            area.across,
            min(area.far_side(), shown.width),
          )
        )
      expect here.map(it => (it.along, it.end(), it.across, it.far_side())).sorted()
        == wanted.sorted()
    }

    for i, box in mark_boxes {
      if not box.overlaps(frame) { continue }
      middle = BoundingBox {
        x: box.x + box.width / 2.0,
        y: box.y + box.height / 2.0,
        width: scale,
        height: scale,
      }

      under = cuts.first_where(cut => cut.area.overlaps(area_under(middle, frame, from, scale)))
      expect under?.piece.mark() == marks[i]
    }

    from = shown.end()
  }

  expect from == length
}

fn area_under(box: BoundingBox, frame: BoundingBox, from: Int, scale: F64) -> Area {
  pixels = [box.x - frame.x, box.y - frame.y, box.width, box.height]
  cm = pixels.map(it => (it / scale).round().to_int() else panic("no scale"))
  Area { along: from + cm[0], across: cm[1], length: cm[2], width: cm[3] }
}

test "any plan is drawn true and to one scale, with its marks readable and nothing under a pin" {
  set_time_limit(5m)
  seed = each(0..16)
  job = drawn_job(seed)
  plans = plans_for(job)
  tab = open_with(job)

  // The letter is at its narrowest in a window of about 1,000 pixels, and A4 has room for 700.
  (sheet, window) =
    [("Claim", 1000), ("Claim", 700), ("Cutting list", 1280), ("Cutting list", 700)][seed % 4]
  tab.click(sheet)
  tab.resize(window, 900)
  tab.set_printing(window == 700)

  scale = outlines(tab, "#plan-1 .delivered").sum(box => box.width) / F64(job.cloth.length)
  for i, plan in [plans.actual, plans.flawless][..if sheet == "Claim" { 2 } else { 1 }] {
    figure = "#plan-{i + 1}"
    expect not tab.overflows_horizontally(css(figure))
    expect_true_to(plan.bolt, job.cloth.length, tab, "{figure} .delivered", scale)
    expect_true_to(plan.top_up, plan.top_up.used(), tab, "{figure} .top-up", scale)
    expect readable_marks(tab, figure)
      == Set.of((plan.bolt.cuts + plan.top_up.cuts).map(cut => cut.piece.mark()))
  }

  pins = outlines(tab, ".plan .pin")
  others = outlines(tab, ".plan :is(figcaption, p, .tissue, .flaw)")
  for i, pin in pins {
    expect not (others + pins[..i]).any(other => other.overlaps(pin))
  }
}
