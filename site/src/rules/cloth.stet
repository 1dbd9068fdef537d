// The cloth and its woven pattern. Every measure is in whole centimetres.
import ./area { Area, covers }

// These are well beyond any real bolt. They keep the drawing and the search to a workable size.
pub const max_length = 20_000
pub const max_width = 400

pub type Length = Int where 1 <= it <= max_length
pub type Width = Int where 1 <= it <= max_width
pub type Distance = Int where 0 <= it <= max_length

// In one direction, the point of the pattern that panels start at comes at `first`, and then after
// each `step`. A blank repeat has a step of 1, and lets a panel start anywhere.
pub data Repeat { step: Length = 1, first: Distance = 0 }

pub fn Repeat.is_blank(self) -> Bool { @step == 1 }

// The first place where a panel may start. Read this and not `first`, which a blank repeat only
// keeps for its field.
pub fn Repeat.first_start(self) -> Distance {
  if @is_blank() { 0 } else { @first }
}

pub fn Repeat.has_start_at(self, position: Int) -> Bool {
  // A blank repeat rules out no place on the cloth, whatever its first match is.
  claim if @step == 1 { result == (position >= 0) }

  position >= @first_start() and (position - @first_start()) % @step == 0
}

// For a repeat that's entered, this ties `has_start_at` to its plain meaning: the first point and
// every whole repeat after it, with nothing before or between them.
pub proof fn starts_are_whole_repeats_apart(
  repeat: Repeat,
  position: Int,
  repeats: Int,
  over: Int,
) {
  require repeat.step > 1
  require position == repeat.first + repeats * repeat.step + over and 0 <= over < repeat.step
  claim repeat.has_start_at(position) == (repeats >= 0 and over == 0)
}

// Returns the first place at or after `position` where a panel may start.
pub fn Repeat.next_start(self, position: Int) -> Int {
  claim result >= position and @has_start_at(result)
  claim result == @first_start() or result - @step < position
  claim every skipped in position..result { not @has_start_at(skipped) }

  first = @first_start()
  first + max(position - first, 0).ceil_div(@step) * @step
}

pub data Cloth { length: Size, width: Width, along: Repeat = Repeat {}, across: Repeat = Repeat {} }

pub fn Cloth.area(self) -> Area { Area { along: 0, across: 0, length: @length, width: @width } }

// Trims an area to the cloth. Returns none if nothing is left.
pub fn Cloth.part_of(self, area: Area) -> Area? {
  claim every along: Int {
    every across: Int {
      (result is some(part) and covers(part, along, across))
        == (covers(area, along, across) and 0 <= along < @length and 0 <= across < @width)
    }
  }

  claim if result is some(part) { part.length > 0 and part.width > 0 }

  area.within(@area())
}

pub fn Cloth.is_wide_enough_for(self, width: Width) -> Bool {
  // A panel is only called too wide if it would hang over the edge wherever the pattern let it
  // start.
  claim result == any across in 0..=@width - width { @across.has_start_at(across) }

  first = @across.first_start()
  prove @across.has_start_at(first)
  first + width <= @width
}

pub fn Cloth.holds(self, area: Area) -> Bool {
  claim result
    == (0 <= area.along <= @length - area.length and 0 <= area.across <= @width - area.width)

  area.along >= 0 and area.across >= 0 and area.end() <= @length and area.far_side() <= @width
}

test "the next start is on the pattern, and never before its first point" {
  repeat = Repeat { step: 40, first: 55 }
  expect [0, 15, 55, 56, 95].map(position => repeat.next_start(position)) == [55, 55, 55, 95, 95]
  expect repeat.has_start_at(135) and not repeat.has_start_at(15) and not repeat.has_start_at(80)
}
