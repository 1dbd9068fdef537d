import ./example { example_job }
import ./helpers { edited }
import ./panel { pieces_of }
import ./tick { Tick }

const b1 = Tick { piece: pieces_of(example_job.panels)[1], along: 230, across: 0 }
const begun = example_job.with_tick(b1)

test "an edit or a tick changes no letter" {
  renamed = edited(example_job, job => job.panels[1].name = "Front")
  expect LineChange.between(example_job, renamed) == :unchanged
  expect LineChange.between(example_job, begun) == :unchanged
}

test "a copy takes the letter below its original, or the last one while anything is ticked" {
  expect LineChange.between(example_job, example_job.with_copy(0)) == :inserted(1)
  expect LineChange.between(example_job, example_job.with_copy(2)) == :inserted(3)
  expect LineChange.between(begun, begun.with_copy(0)) == :inserted(3)
}

test "a copy among identical lines is taken for the lowest of them" {
  twins = example_job.with_copy(0)
  expect LineChange.between(twins, twins.with_copy(0)) == :inserted(2)
}

test "removing a line may change any letter, and so may the last untick or its undoing" {
  for job in [example_job, begun] {
    shorter = edited(job, it => it.panels[0].is_removed = true)
    expect LineChange.between(job, shorter) == :relettered
  }

  copied = begun.with_copy(0)
  expect LineChange.between(copied, copied.without_tick(b1)) == :relettered
  expect LineChange.between(copied.without_tick(b1), copied) == :relettered
}
