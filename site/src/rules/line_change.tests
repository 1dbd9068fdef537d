import ./example { example_job }
import ./helpers { edited }
import ./panel { pieces_of }
import ./tick { Tick }

const a1 = Tick { piece: pieces_of(example_job.panels)[0], along: 6, across: 0 }
const with_a1_cut = example_job.with_tick(a1)

test "an edit or a tick changes no letter" {
  renamed = edited(example_job, job => job.panels[1].name = "Front")
  expect LineChange.between(example_job, renamed) == :unchanged
  expect LineChange.between(example_job, with_a1_cut) == :unchanged
}

test "a copy takes the letter below its original, or the last one while anything is ticked" {
  expect LineChange.between(example_job, example_job.with_copy(0)) == :inserted(1)
  expect LineChange.between(example_job, example_job.with_copy(2)) == :inserted(3)
  expect LineChange.between(with_a1_cut, with_a1_cut.with_copy(0)) == :inserted(3)
}

test "a copy among identical lines is taken for the lowest of them" {
  twins = example_job.with_copy(0)
  expect LineChange.between(twins, twins.with_copy(0)) == :inserted(2)
}

test "removing a line may change any letter, and so may the last untick or its undoing" {
  for job in [example_job, with_a1_cut] {
    shorter = edited(job, it => it.panels[1].is_removed = true)
    expect LineChange.between(job, shorter) == :relettered
  }

  copied = with_a1_cut.with_copy(0)
  expect LineChange.between(copied, copied.without_tick(a1)) == :relettered
  expect LineChange.between(copied.without_tick(a1), copied) == :relettered
}
