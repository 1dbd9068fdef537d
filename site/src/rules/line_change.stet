// What a change to a job has done to the letters of its lines. A line is known only by its letter,
// and Undo gives only the two jobs, so this is worked out by comparing them.
import ./job { Job }

// After `inserted`, the line that had that letter has the next one, and so do those after it. After
// `relettered`, there's no telling which line is which.
pub type LineChange = unchanged | inserted(line: Int) | relettered

pub fn LineChange.between(before: Job, after: Job) -> LineChange {
  // A removed line is dropped, or only marked as removed while anything is ticked.
  has_lost_line = after.panels.size < before.panels.size or after.line_count() < before.line_count()

  // The last untick letters the lines from the top, and undoing it brings the old letters back.
  is_lettered_afresh =
    after.ticks.is_empty() != before.ticks.is_empty() and after.panels != before.panels

  if has_lost_line or is_lettered_afresh { return :relettered }
  if after.panels.size == before.panels.size { return :unchanged }

  // The lines above a new one are as they were, so it's the first that differs, or else the last. A
  // copy reads like its original, so one that's put among identical lines seems to be below them.
  for line, panel in before.panels {
    if after.panels[line] != panel { return :inserted(line) }
  }

  :inserted(before.panels.size)
}
