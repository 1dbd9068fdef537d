// Where the heads of a row's pins stand: above the cloth and apart, so that they hide nothing.
import ./area { Area }
import ./flaw { Flaw }
import ./rows { RowLength }

const heads_per_tier = 24

// `part` is what the row shows of the flaw, and `room` is the square that its pin's head has to
// itself. That's to the drawing's scale too, and beyond the cloth's top edge.
pub data Head { flaw: Flaw, part: Area, room: Area }

// Each head is over its flaw unless another is in the way. A crowded row has several tiers.
pub fn heads_for(flaws: [Flaw], shown: Area, row_length: RowLength) -> List<Head> {
  in_row = flaws
    .filter_map(flaw => flaw.area().within(shown).map(part => (flaw, part)))
    .sorted_by(((_, part)) => part.along + part.end())
  size = row_length / heads_per_tier
  tiers = in_row.size.ceil_div(heads_per_tier)

  var heads = List<Head>()
  for i, (flaw, part) in in_row {
    // The tiers are dealt their heads in turn, and each leaves room for those still to come.
    earliest = if i < tiers { shown.along } else { heads[i - tiers].room.end() }
    latest = shown.along + row_length - (in_row.size - i).ceil_div(tiers) * size
    along = ((part.along + part.end() - size) / 2).clamp(earliest, latest)
    room = Area { along, across: -(i % tiers + 1) * size, length: size, width: size }
    heads.push(Head { flaw, part, room })
  }

  heads
}
