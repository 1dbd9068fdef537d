import ./area { Area }
import ./cloth { Cloth, Repeat }
import ./helpers { letter_for, plans_for, progress_of }
import ./panel { Panel, Shape }
import ./samples { speck, wardrobe_job }
import ./tick { Tick }

// On sound cloth, the cloaks start at 20, 320 and 620, and the last ends at 910.
const offset_cloaks = Job {
  cloth: Cloth { length: 1000, width: 100, along: Repeat { step: 50, first: 20 } },
  flaws: [speck(1, 130)],
  panels: [Panel { name: "Cloak", shape: Shape { length: 290, width: 100, hem: 10 }, quantity: 3 }],
}

// One cloak is cut, from 170 to 460, where two would have been. The new cloth is 590 and not 290.
test "a short bolt's request tells the mill's share from the buyer's, and where to begin" {
  var job = offset_cloaks
  job.cloth.length = 700
  expect letter_for(job).request
    == "Please replace 3.00 m. That is the 3.00 m of new cloth that the flaws make necessary, since a panel has to be cut whole. Please send it in one length from the same dye lot, beginning at the point in the pattern that is 20 cm from our cut end, and add 2.90 m to that length at our expense."
}

test "the letter about plain cloth speaks of no pattern" {
  var job = offset_cloaks
  job.cloth.along = Repeat {}
  letter = letter_for(job)
  expect letter.effect
    == "We need 3 panels. With minor flaws allowed in the hems, we can cut 2 from this bolt. New cloth is needed for 1 × Cloak."
  expect letter.request
    == "Please replace 2.90 m. That is the 2.90 m of new cloth that the flaws make necessary, since a panel has to be cut whole. Please send it in one length from the same dye lot."
}

// The sash would have lain beside the cloak. The bolt gives 310 either way, and it now needs 100
// more.
test "a piece that's lost from beside another is claimed for" {
  sash = Panel { name: "Sash", shape: Shape { length: 100, width: 20, hem: 0 }, quantity: 1 }
  letter = letter_for(Job {
    cloth: Cloth { ..offset_cloaks.cloth, length: 310, width: 120 },
    flaws: [Flaw { number: 1, along: 0, across: 110, length: 310, width: 2 }],
    panels: [Panel { ..offset_cloaks.panels[0], quantity: 1 }, sash],
  })

  expect letter.effect.ends_with("New cloth is needed for 1 × Sash.")
  expect letter.account.map(entry => entry.length) == [310, 100, 410, 310, 100]
}

test "a letter that asks for cloth is a claim, even if no more is consumed in all" {
  shifted = Loss {
    cloth: offset_cloaks.cloth,
    actual: loss.Usage { cut: 600, new_cloth: 290 },
    flawless: loss.Usage { cut: 910, new_cloth: 0 },
  }

  letter =
    Letter(offset_cloaks, plans_for(offset_cloaks), shifted, progress_of(offset_cloaks), "1 March")
  expect letter.subject == "Claim for flawed cloth: Unnamed cloth"
  expect letter.request.starts_with("Please replace 3.00 m.")
}

test "flaws that are just off the cloth don't change a word of the letter" {
  set_time_limit(120s)
  job = wardrobe_job(each(0..24))
  stain = Flaw { ..job.new_flaw(true), length: 300, width: 50 }
  past_the_end = Flaw { ..stain, along: job.cloth.length }
  past_the_edge = Flaw { ..stain, number: stain.number + 1, across: job.cloth.width }
  expect letter_for(job.with_flaw(past_the_end).with_flaw(past_the_edge)) == letter_for(job)
}

// A sound bolt gives six skirts, and this one five. The lost skirt lies beside the seventh on the
// new cloth, so that's no longer.
test "the letter doesn't say that no cloth was lost when a flaw has cost a panel" {
  skirts = Panel { name: "Skirt", shape: Shape { length: 120, width: 65, hem: 10 }, quantity: 7 }
  letter = letter_for(Job {
    cloth: Cloth { length: 360, width: 140 },
    flaws: [Flaw { number: 1, along: 300, across: 30, length: 3, width: 3 }],
    panels: [skirts],
  })

  expect letter.request
    == "The flaws leave less that we can cut from this bolt. They add nothing to the new cloth that we needed anyway, so we ask for no replacement."
}

fn area_cut(plan: plan.Plan) -> Int { plan.bolt.cuts.sum(cut => cut.area.length * cut.area.width) }

test "the letter says that no cloth was lost just when the bolt gives as much, at no cost" {
  set_time_limit(120s)
  job = wardrobe_job(each(0..24))
  plans = plans_for(job)
  gives_as_much = area_cut(plans.actual) == area_cut(plans.flawless)
  expect letter_for(job).text().contains("lost no cloth")
    == (gives_as_much and Loss(plans).to_replace() == 0)
}

test "ticks change no part of the letter but what's now needed, and how to deliver it" {
  set_time_limit(120s)
  job = wardrobe_job(each(0..24))
  sound = plans_for(Job { ..job, flaws: [] }).actual.bolt
  uncut = letter_for(job)
  begun = letter_for(Job { ..job, ticks: sound.cuts[..sound.cuts.size.ceil_div(2)].map(Tick.of) })
  expect Letter { ..begun, already_cut: "", request: uncut.request } == uncut
  if uncut.request.starts_with("Please replace") {
    expect begun.request.cut_text(" Please send").0 == uncut.request.cut_text(" Please send").0
  }
}

// All of the claim that no tick may change. A copy's letter may differ, so this goes by names.
fn claim_for(job: Job) -> (Text, List<Entry>, List<(Text, Area)>) {
  (plans, letter) = (plans_for(job), letter_for(job))
  cuts = [plans.actual, plans.flawless].flat_map(plan => plan.bolt.cuts + plan.top_up.cuts)
  (letter.effect, letter.account, cuts.map(cut => (job.name_of(cut.piece), cut.area)))
}

// The top two lines differ only in their hems, so they tie for a gap. The last four seeds are laid
// out differently if that goes by the letters.
test "a copy gives the same claim whether or not anything is ticked" {
  set_time_limit(120s)
  var job = wardrobe_job(each(0, 1, 3, 5, 8, 9, 166, 240, 285, 312))
  for line, edit panel in job.panels { panel.name = "Skirt {line}" }
  job.panels[1].shape = Shape { ..job.panels[0].shape, hem: 30 }
  begun = job.with_tick(Tick.of(plans_for(job).actual.bolt.cuts[0]))
  expect claim_for(begun.with_copy(0)) == claim_for(job.with_copy(0))
}
