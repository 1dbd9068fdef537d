import test_tabs { BrowserTab, css, wait }
import ../helpers { enter, figures, measured, open_with, pin, tick, verdict }
import ../rules/cloth { Cloth, Repeat }
import ../rules/example { example_job }
import ../rules/flaw { Flaw }
import ../rules/job { Job }
import ../rules/panel { Panel, Shape }
import ../rules/samples { cloaks, panels_of, plain_job, snag, speck, wide_cloaks }

with test_tabs

// One snag moves the cloaks, one is in a hem, and one is off the cloth.
const assorted_snags = Job {
  ..cloaks,
  flaws: [snag(1, 110), snag(2, 720, is_visible: false), snag(3, 1200)],
}

fn sums(tab: BrowserTab) -> List<Text> { tab.texts(css(".account dd")) }

fn request(tab: BrowserTab) -> Text { tab.texts(css(".request"))[0] }

test "the copied claim lists the flaws on the cloth, and shows its working" {
  tab = open_with(assorted_snags, at: "Claim")
  tab.click("Copy as text")
  copied = tab.copied() else ""
  (heading, rest) = copied.cut_text("\n\n")
  expect heading.starts_with("Holt Mill\n")
  expect rest == """
    Claim for flawed cloth: Gold damask, PO 7

    We have inspected the 10.00 m that you supplied, and found 2 flaws, of which 1 would show from the audience.

    1. Snag (visible), 10 × 5 cm, 1.10 m from the cut end and 40 cm from the edge
    2. Snag (minor), 10 × 5 cm, 7.20 m from the cut end and 40 cm from the edge

    We need 3 panels. With the 50 cm repeat matched and minor flaws allowed in the hems, we can cut 2 from this bolt. New cloth is needed for 1 × Cloak.

    Cut from this bolt: 7.40 m
    New cloth for missing panels: 2.90 m
    Total needed: 10.30 m
    Needed had the cloth been flawless: 8.90 m
    Extra cloth consumed by the flaws: 1.40 m

    Please replace 3.00 m, worth EUR 241.50. That is the 2.90 m of new cloth that the flaws make necessary, rounded up to whole repeats, since a panel has to be cut whole. Please send it in one length from the same dye lot, beginning at the point in the pattern that is 0 cm from our cut end.

    Yours faithfully,
    Ana
    """
}

test "the claim draws both plans to one scale, above its sums" {
  tab = open_with(assorted_snags, at: "Claim")
  expect sums(tab) == ["7.40 m", "2.90 m", "10.30 m", "8.90 m", "1.40 m"]
  expect measured(tab, "#plan-1 .delivered", ".tissue").map(box => box[0]) == [150, 450]
  expect measured(tab, "#plan-2 .delivered", ".tissue").map(box => box[0]) == [0, 300, 600]
  expect tab.count(css("#plan-1 .flaw")) == 2 and tab.count(css("#plan-2 .flaw")) == 0
  bolts = tab.bounding_boxes(css(".delivered"))
  expect bolts[0].width == bolts[1].width
}

test "the order's details go into the letter" {
  tab = open_with(Job { ..cloaks, flaws: [snag(1, 60)] }, at: "Claim")
  enter(tab, [("Mill", "Dale Weavers"), ("Order reference", ""), ("Signed by", "Bo")])
  enter(tab, [("Price per metre", "1200.5"), ("Currency", "GBP")])
  expect request(tab)
    == "Please replace 1.00 m, worth GBP 1,200.50. That is the extra cloth consumed."
  expect tab.texts(css(".paper h2")) == ["Claim for flawed cloth: Gold damask"]
  ends = tab.texts(css(".paper .lines"))
  expect ends[0].starts_with("Dale Weavers") and ends[1].ends_with("Bo")
  enter(tab, [("Price per metre", "")])
  expect request(tab) == "Please replace 1.00 m. That is the extra cloth consumed."
}

test "a letter that's been left open has the date that a fresh one would" {
  tab = open_with(assorted_snags, at: "Claim")
  opened = tab.texts(css(".paper .lines"))
  wait(25h)
  left_open = tab.texts(css(".paper .lines"))
  tab.reload()
  tab.click("Claim")
  expect left_open == tab.texts(css(".paper .lines")) and left_open != opened
}

test "at any hour, what's copied doesn't depend on how long the letter has been open" {
  set_time_limit(120s)
  tab = open_with(assorted_snags, at: "Claim")
  for hours in [1, 5, 11, 12, 30] {
    wait(1h * hours + 2m)
    tab.click("Copy as text")
    left_open = tab.copied()
    for button in ["Cloth", "Claim", "Copy as text"] { tab.click(button) }
    expect left_open == tab.copied()
  }
}

test "flaws that cost nothing are reported, and not claimed for" {
  tab = open_with(Job { ..cloaks, flaws: [snag(1, 950)] }, at: "Claim")
  expect tab.is_visible("Inspection report: Gold damask, PO 7")
  expect tab.has_text(css(".paper"), "found 1 flaw, of which 1 would show from the audience.")
  expect request(tab) == "We have lost no cloth to flaws, and ask for no replacement."
}

test "the buyer pays for the part that she under-ordered" {
  var job = assorted_snags
  job.cloth.length = 700
  expect request(open_with(job, at: "Claim"))
    .ends_with("and add 2.90 m to that length at our expense.")
}

test "the letter leaves out just the pieces that are too wide, counting from the first match" {
  var job = assorted_snags
  job.cloth.across.first = 15
  job.panels += [
    Panel { name: "Train", shape: Shape { length: 1100, width: 85, hem: 5 }, quantity: 2 },
    Panel { name: "Veil", shape: Shape { length: 50, width: 86, hem: 5 }, quantity: 4 },
  ]

  tab = open_with(job, at: "Claim")
  expect tab.has_text(
    css(".paper"),
    "we can cut 2 from this bolt. New cloth is needed for 1 × Cloak, 2 × Train. The figures leave out 4 for which the cloth is too narrow.",
  )
  expect sums(tab) == ["7.40 m", "24.90 m", "32.30 m", "30.90 m", "1.40 m"]
}

test "a ruined bolt is claimed whole" {
  job = Job {
    ..cloaks,
    flaws: [snag(1, 250), snag(2, 500), snag(3, 750), Flaw { ..snag(4, 989), length: 11 }],
  }

  tab = open_with(job, at: "Claim")
  expect sums(tab) == ["10.00 m", "8.90 m", "18.90 m", "8.90 m", "10.00 m"]
  expect request(tab)
    .starts_with("Please replace 10.00 m, worth EUR 805.00. That is the whole bolt.")
}

test "there's no letter until there are panels" {
  tab = open_with(Job { ..assorted_snags, panels: [] }, at: "Claim")
  expect tab.count(css(".paper")) == 0 and tab.has_text(css(".empty"), "List the panels first.")
}

// The letter's line for the flawed cloth past the last panel, the cloth consumed and the request.
fn charges(job: Job) -> List<Text> {
  tab = open_with(job, at: "Claim")
  line = tab.texts(css(".account dt")).find("Flawed cloth past the last panel")
  stretch: Text = line.map(at => sums(tab)[at]) else "no line"
  [stretch, figures(tab)[1], figures(tab)[2]]
}

fn charges_for(flaws: [Flaw]) -> List<Text> { charges(Job { ..wide_cloaks, flaws }) }

test "a speck where no panel could be cut adds nothing to the claim" {
  flaws = [speck(1, 110), speck(2, 980, is_visible: each(false, true))]
  expect charges_for(flaws) == ["no line", "1.40 m", "3.00 m"]
  expect request(open_with(Job { ..wide_cloaks, flaws }, at: "Claim"))
    .starts_with("Please replace 3.00 m, worth EUR 555.00.")
}

test "a flaw beyond the last free place isn't charged for" {
  expect charges_for([speck(1, 848), speck(2, 995)]) == ["2.60 m", "2.50 m", "3.00 m"]
}

test "a flaw that only touches the end of the last free place isn't charged for" {
  flaws = [snag(1, 250), snag(2, 500), snag(3, 750), snag(4, 990)]
  expect charges(Job { ..cloaks, flaws }) == ["7.60 m", "7.60 m", "9.00 m"]
}

test "a minor flaw is only charged for if it's above a free place's hem" {
  expect charges_for([speck(1, 848), speck(2, 980, is_visible: false)])
    == ["2.60 m", "2.50 m", "3.00 m"]
  expect charges_for([speck(1, 848), speck(2, 979, is_visible: false)])
    == ["3.91 m", "3.81 m", "4.00 m"]
}

test "a streak down the whole bolt is charged from end to end" {
  expect charges_for([Flaw { ..speck(1, 0), length: 1000 }]) == ["10.00 m", "10.00 m", "10.00 m"]
}

test "the example's stain spoils a place for a skirt" {
  expect charges(example_job) == ["0.62 m", "1.87 m", "1.92 m"]
}

// The skirt is cut from 0 to 100, and two cloaks from 150 to 740. Sound cloth would take 990.
test "a speck that spoils a place for a skirt is charged for, though no skirt is missing" {
  var job = Job { ..wide_cloaks, flaws: [speck(1, 110), speck(2, 980)] }
  job.panels += panels_of([(100, 136, 1)])
  expect charges(job) == ["2.42 m", "2.82 m", "3.00 m"]
}

test "the letter gives the part of a flaw that's on the cloth, and the job keeps all of it" {
  tab = open_with(Job {
    cloth: Cloth { length: 300, width: 140 },
    flaws: [Flaw { number: 1, along: 270, across: 130, length: 80, width: 40 }],
    panels: [
      Panel { name: "Skirt", shape: Shape { length: 140, width: 140, hem: 10 }, quantity: 2 },
    ],
  })

  saved = tab.stored(:local, "job")
  line = "1. Snag (visible), 30 × 10 cm, 2.70 m from the cut end and 130 cm from the edge"
  tab.click("Claim")
  expect tab.texts(css(".paper li")) == [line]
  tab.click("Copy as text")
  expect tab.copied()?.contains(line) == true
  expect figures(tab)[2] == "1.60 m"

  tab.click("Flaws")
  expect tab.is_visible("80 × 40 cm")
  tab.click("Flaw 1")
  expect tab.value("Length cm") == "80" and tab.value("Width cm") == "40"
  expect tab.stored(:local, "job") == saved
}

const train_and_skirt = Job {
  cloth: Cloth { length: 580, width: 140 },
  flaws: [Flaw { number: 1, along: 450, across: 0, length: 2, width: 140 }],
  panels: panels_of([(400, 60, 1), (180, 140, 1)]),
}

test "a long train is cut before a larger skirt, which needs less new cloth" {
  tab = open_with(train_and_skirt, at: "Claim")
  expect sums(tab) == ["4.00 m", "0.52 m", "1.80 m", "6.32 m", "5.80 m", "0.52 m"]
  expect verdict(tab)[1] == "Missing: B1" and figures(tab) == ["1 of 2", "0.52 m", "1.80 m"]
}

test "the train is cut from a short, sound bolt too, so the buyer buys less" {
  tab = open_with(
    Job { ..train_and_skirt, cloth: Cloth { length: 450, width: 140 }, flaws: [] },
    at: "Claim",
  )
  expect verdict(tab)[1] == "Missing: B1"
  expect verdict(tab)[4..] == ["0.00 m", "The bolt was short anyway, so buy 1.80 m more"]
}

test "the example leaves two skirts, which lie side by side on the new cloth" {
  tab = open_with(example_job, at: "Claim")
  expect sums(tab) == ["8.00 m", "0.62 m", "1.22 m", "9.84 m", "7.97 m", "1.87 m"]
  expect verdict(tab) == [
    "7 of 9",
    "Missing: C5, C6",
    "1.87 m",
    "9.84 m needed, against 7.97 m if flawless",
    "1.92 m",
    "Worth EUR 355.20",
  ]
}

test "of two panels that would need the same new cloth, the larger is cut" {
  job = Job {
    cloth: Cloth { length: 200, width: 140 },
    panels: panels_of([(150, 100, 1), (150, 60, 1)]),
  }

  tab = open_with(job, at: "Claim")
  expect verdict(tab)[1] == "Missing: B1" and sums(tab)[1] == "1.50 m"
}

test "a snag in a full bolt costs no more new cloth than the panel that it spoils" {
  job = Job {
    cloth: Cloth { length: 2200, width: 120, across: Repeat { step: 30 } },
    flaws: [Flaw { number: 1, along: 1425, across: 78, length: 3, width: 3 }],
    panels: panels_of([(189, 98, 6), (227, 36, 6), (184, 47, 4)]),
  }

  tab = open_with(job, at: "Claim")
  expect tab.texts(css("#plan-1 .extent")).last() == "1.84 m new"
}

const new_cloth_labels: List<Text> = [
  "New cloth for missing panels",
  "New cloth had the bolt been flawless",
  "New cloth that the flaws make necessary",
]

// Its total is 5.76 m, where a sound bolt would take 5.86 m.
test "the account compares the new cloth, where the total would be under the flawless figure" {
  job = Job {
    cloth: Cloth { length: 600, width: 120, along: Repeat { step: 32, first: 7 } },
    flaws: [Flaw { number: 1, along: 426, across: 83, length: 3, width: 3 }],
    panels: panels_of([(150, 79, 1), (188, 110, 1), (227, 45, 2)]),
  }

  tab = open_with(job, at: "Claim")
  expect tab.texts(css(".extent")) == ["4.26 m", "1.50 m new", "5.86 m"]
  expect tab.texts(css(".account dt")) == new_cloth_labels
  expect sums(tab) == ["1.50 m", "0.00 m", "1.50 m"]
  expect verdict(tab)[1..5]
    == ["Missing: A1", "0.00 m", "1.50 m of new cloth, against 0.00 m if flawless", "1.60 m"]

  tab.click("Copy as text")
  expect (tab.copied() else "").split_text("\n\n").list().has("""
    New cloth for missing panels: 1.50 m
    New cloth had the bolt been flawless: 0.00 m
    New cloth that the flaws make necessary: 1.50 m
    """)
}

test "a ruined bolt that adds nothing to the new cloth has that account too, and no request" {
  job = Job {
    cloth: Cloth { length: 200, width: 140 },
    flaws: [Flaw { number: 1, along: 0, across: 0, length: 200, width: 140 }],
    panels: panels_of([(400, 60, 1), (180, 60, 2)]),
  }

  tab = open_with(job, at: "Claim")
  expect tab.texts(css(".account dt")) == new_cloth_labels
  expect sums(tab) == ["4.00 m", "4.00 m", "0.00 m"]
  expect verdict(tab)[2..] == [
    "0.00 m",
    "4.00 m of new cloth, against 4.00 m if flawless",
    "0.00 m",
    "The bolt was short anyway, so buy 4.00 m more",
  ]
}

// The letter's last two paragraphs, after checking that it's copied as it's shown.
fn ending(tab: BrowserTab) -> List<Text> {
  tab.click("Claim")
  shown = tab.texts(css(".already-cut, .request"))
  tab.click("Copy as text")
  expect (tab.copied() else "").contains(" m\n\n{shown.join("\n\n")}\n\nYours faithfully")
  shown
}

fn purchase_note(tab: BrowserTab) -> Text { verdict(tab)[5] }

const for_uncut = "These figures are for the uncut bolt."

test "the letter says how many pieces have been cut, just before its request" {
  tab = open_with(example_job)
  before = ending(tab)
  tick(tab, ["A1", "B1", "C1"])
  expect before.size == 1 and purchase_note(tab) == "Worth EUR 355.20"
  expect ending(tab)
    == ["{for_uncut} We have cut 3 pieces, and now need 1.22 m of new cloth.", before[0]]
}

test "the claim is for the uncut bolt, and she buys the rest of what's now needed" {
  set_time_limit(120s)
  tab = open_with(plain_job(460, [(200, 140, 1), (150, 140, 1), (100, 140, 1)]))
  tick(tab, ["A1"])
  pin(tab, 250, 60, 5)
  expect figures(tab) == ["2 of 3", "0.05 m", "0.05 m"]
  expect purchase_note(tab) == "With what is already cut, buy 0.95 m more"
  expect ending(tab) == [
    "{for_uncut} We have cut 1 piece, and now need 1.00 m of new cloth.",
    "Please replace 0.05 m. That is the extra cloth consumed. Please send it in one length from the same dye lot, and add 0.95 m to that length at our expense.",
  ]
  expect tab.has_text(css(".paper"), "we can cut 3 from this bolt.")
  (bolt, a1) =
    (tab.bounding_box(css("#plan-1 .delivered")), tab.bounding_box(css("#plan-1 .tint-0")))
  expect ((a1.x - bolt.x) * 460.0 / bolt.width).round() == 255.0

  tick(tab, ["A1"])
  expect figures(tab)[0] == "3 of 3" and purchase_note(tab) == "Add a price to see its value"
  expect ending(tab) == ["Please replace 0.05 m. That is the extra cloth consumed."]
}

test "the letter counts spoiled and spare cuts too" {
  set_time_limit(120s)
  tab = open_with(plain_job(600, [(200, 140, 2)]))
  tick(tab, ["A1"])
  pin(tab, 189, 50, 3, is_visible: false)
  expect ending(tab) == [
    "{for_uncut} We have cut 1 piece, and now need no new cloth.",
    "Please replace 1.92 m. That is the extra cloth consumed.",
  ]

  tick(tab, ["A2"])
  tab.click("Cut A1 at 4.00 m, 0 cm")
  tab.click("Unpin")
  expect ending(tab) == [
    "{for_uncut} We have cut 3 pieces, and now need no new cloth.",
    "We have lost no cloth to flaws, and ask for no replacement.",
  ]
}

test "the letter doesn't say that no cloth was lost when a cut is spoiled" {
  tab = open_with(plain_job(200, [(200, 100, 1)]))
  tick(tab, ["A1"])
  pin(tab, 50, 10, 3)
  expect figures(tab) == ["0 of 1", "0.00 m", "0.00 m"]
  expect purchase_note(tab) == "With what is already cut, buy 2.00 m more"
  expect ending(tab) == [
    "{for_uncut} We have cut 1 piece, and now need 2.00 m of new cloth.",
    "We ask for no replacement.",
  ]
}

test "the mill isn't charged for a piece that the cuts have left no room for" {
  tab = open_with(plain_job(300, [(100, 70, 2)]))
  tick(tab, ["A1", "A2"])
  tab.click("Panels")
  tab.click("Add a skirt panel")
  enter(tab, [("Length of B", "300"), ("Width of B", "70")])
  expect figures(tab) == ["2 of 3", "0.00 m", "0.00 m"] and tab.is_visible("Missing: B1")
  expect purchase_note(tab) == "With what is already cut, buy 3.00 m more"
}

test "a purchase that the ticks haven't raised is still put down to the short bolt" {
  tab = open_with(plain_job(300, [(200, 140, 2)]))
  tick(tab, ["A1"])
  expect purchase_note(tab) == "The bolt was short anyway, so buy 2.00 m more"
}

test "a cloth and a line that have no names are given plain ones" {
  var job = plain_job(300, [(200, 140, 2)])
  job.panels[0].name = ""
  tab = open_with(job, at: "Cutting list")
  expect tab.texts(css("#cuts td[data-label=Panel]")) == ["Panel", "Panel"]
  expect purchase_note(tab) == "The bolt was short anyway, so buy 2.00 m more"

  tab.click("Claim")
  expect tab.is_visible("We have inspected the 3.00 m that you supplied, and found no flaws.")
  expect tab.has_text(css(".paper"), "New cloth is needed for 1 × Panel.")
  tab.click("Save")
  expect tab.downloads()[0].name == "Unnamed cloth.json"
}

test "with no currency, the request's worth is a bare number" {
  tab = open_with(example_job, at: "Claim")
  enter(tab, [("Currency", "")])
  expect purchase_note(tab) == "Worth 355.20"
  expect request(tab).starts_with("Please replace 1.92 m, worth 355.20. ")
}
