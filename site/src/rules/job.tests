import random
import ./example { example_job }
import ./helpers { edited, letter_for }
import ./panel { letter_of, listed_lines }

test "whichever number in a file is damaged, it's refused or can be pinned and claimed for" {
  set_time_limit(120s)
  number = each(-1, 0, 1, 400, 20_000, 1 << 56, Int.max_value())
  text = json.encode(example_job)
  var opened = 0
  for start in 1..text.size {
    if not (text[start - 1] == ':' and text[start].is_digit()) { continue }
    end = text.bytes.skip(start, ascii_set("0123456789."))
    file = Job.from_file("{text[..start]}{number}{text[end..]}") else continue
    opened += 1

    job = file.with_flaw(file.new_flaw(true))
    expect job.flaws.size == 6
    expect letter_for(job).flaws.last()?.contains("1 × 1 cm") == true
  }

  expect (opened > 0) == (0 <= number <= 20_000)
}

// B1 and C2 of the example, as they lie in its plan.
const b1 = Tick { piece: pieces_of(example_job.panels)[1], along: 230, across: 0 }
const c2 = Tick { piece: pieces_of(example_job.panels)[4], along: 422, across: 35 }
const begun = example_job.with_tick(b1).with_tick(c2)

test "an edit is refused for the first cut that's in its way" {
  expect edited(begun, job => job.cloth.length = 543) fails Obstacle { tick: c2, clash: :off_cloth }
  expect edited(begun, job => job.cloth.width = 100) fails Obstacle { tick: c2, clash: :off_cloth }
  expect edited(begun, job => job.cloth.along.step = 30) fails Obstacle {
    tick: b1,
    clash: :off_pattern,
  }

  expect edited(begun, job => job.cloth.across.first = 35) fails Obstacle {
    tick: b1,
    clash: :off_pattern,
  }

  expect edited(begun, job => job.panels[1].shape.hem = 15) fails Obstacle {
    tick: b1,
    clash: :resized,
  }

  expect edited(begun, job => job.panels[2].quantity = 1) fails Obstacle {
    tick: c2,
    clash: :off_list,
  }

  expect edited(begun, job => job.panels[1].is_removed = true) fails Obstacle {
    tick: b1,
    clash: :off_list,
  }
}

test "the plan is kept through just the edits that no plan depends on" {
  off_the_cloth = Flaw { ..begun.new_flaw(true), along: 950 }
  kept = [
    edited(begun, job => job.order.mill = "Holt"),
    edited(begun, job => job.panels[1].name = "Front"),
    edited(begun, job => job.flaws[0].kind = :stain),
    edited(begun, job => job.flaws.push(off_the_cloth)),
  ]
  expect kept.all(job => job.ticks == [b1, c2] and job.planned_around() == [])

  planned_again = [
    edited(begun, job => job.cloth.length = 544),
    edited(begun, job => job.cloth.along.step = 16),
    edited(begun, job => job.panels[2].quantity = 2),
    edited(begun, job => job.flaws[0].is_visible = true),
    edited(begun, job => job.flaws[4].along += 1),
  ]
  expect planned_again.all(job => job.planned_around() == [b1, c2])
  expect begun.without_tick(b1).planned_around() == []
  expect planned_again.all(job => job.without_tick(b1).planned_around() == [c2])
}

fn marks_of(job: Job) -> List<Text> {
  pieces_of(job.panels).filter(piece => piece.number == 1).map(piece => piece.mark())
}

test "the letters only close up over a removed line once nothing is ticked" {
  shorter = edited(begun, job => job.panels[0].is_removed = true)
  expect marks_of(shorter) == ["B1", "C1"] and marks_of(shorter.without_tick(b1)) == ["B1", "C1"]
  expect marks_of(shorter.without_tick(b1).without_tick(c2)) == ["A1", "B1"]
  expect marks_of(edited(example_job, job => job.panels[0].is_removed = true)) == ["A1", "B1"]
}

fn lines_of(job: Job) -> List<Text> {
  listed_lines(job.panels).map(line => "{letter_of(line)} {job.panels[line].name}")
}

test "a copy goes below its original, and takes a new letter only while something is ticked" {
  from_the_top: List<Text> = ["A Cloak back", "B Cloak back", "C Cloak front", "D Skirt"]
  expect lines_of(example_job.with_copy(0)) == from_the_top

  copied = begun.with_copy(0)
  expect lines_of(copied) == ["A Cloak back", "D Cloak back", "B Cloak front", "C Skirt"]
  expect copied.ticks == [b1, c2] and copied.planned_around() == [b1, c2]
  expect Job.from_file(json.encode(copied)) == copied
  expect copied.without_tick(b1).without_tick(c2) == example_job.with_copy(0)
}

test "through copying, adding, renaming and removing, the list reads as a plain one would" {
  var rng = random.new(u64(each(0..40))), job = begun, plain = example_job.panels
  for step in 0..30 {
    (lines, at) = (listed_lines(job.panels), rng.below(plain.size))
    line = lines[at]
    match rng.below(5) {
      0 | 1 => {
        job = job.with_copy(line)
        plain.insert(at + 1, copy plain[at])
      }
      2 => {
        job = edited(job, it => it.panels.push(example_job.panels[0]))
        plain.push(example_job.panels[0])
      }
      3 => {
        job = edited(job, it => it.panels[line].name = "Step {step}")
        plain[at].name = "Step {step}"
      }
      else => if not job.ticks.any(tick => tick.piece.line == line) {
        job = edited(job, it => it.panels[line].is_removed = true)
        plain.remove(at)
      }
    }

    if step == 24 { job = job.without_tick(b1).without_tick(c2) }
    expect entries_of(job.panels) == plain
    expect if step < 24 { job.ticks == [b1, c2] } else { job.panels == plain }
  }
}

test "a file loses no line, whichever one it says that a copy came from" {
  original = each(-1, 3, 4, Int.max_value())
  text = json.encode(begun.with_copy(0)).replace(`"copied_from":0`, "\"copied_from\":{original}")
  job = Job.from_file(text) else panic("it wasn't opened")
  expect lines_of(job) == ["A Cloak back", "B Cloak front", "C Skirt", "D Cloak back"]
}

test "a file isn't opened if its cuts overlap, or break the rules for an edit" {
  text = json.encode(begun)
  expect Job.from_file(text) == begun
  (sound, damaged) = each(
    (`"along":422`, `"along":390`),
    (`"along":422`, `"along":423`),
    (`"along":422`, `"along":838`),
    (`"across":35`, `"across":105`),
    (`"line":2`, `"line":1`),
    (`"line":2`, `"line":3`),
    (`"line":2`, `"line":-1`),
    (`"line":2,"number":2`, `"line":2,"number":0`),
    (`"quantity":6`, `"quantity":1`),
    (`"is_removed":false`, `"is_removed":true`),
    (`"ticks_since_planning":2`, `"ticks_since_planning":3`),
  )
  expect text.contains(sound) and Job.from_file(text.replace(sound, damaged)) is none
}

test "a file from before there were ticks opens with none" {
  text = `{"cloth":{"length":460,"width":140},"panels":[{"name":"Cloak","shape":{"length":200,"width":140,"hem":10},"quantity":1}]}`
  job = Job.from_file(text) else panic("it wasn't opened")
  expect job.ticks == [] and marks_of(job) == ["A1"]
}
