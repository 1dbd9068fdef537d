// Mends a layout as a cutter would by hand, by sliding pieces down the cloth until they're clear.
import ./flaw { Flaw }
import ./lanes { Lane }
import ./layout { Layout }
import ./room { fill_gaps, is_full }

pub fn slide_past(flaws: [Flaw], original: Layout) -> Layout {
  claim result.flaws == flaws
  claim result.cloth == original.cloth and result.required == original.required
  claim is_full(result)

  cloth = original.cloth
  var slid = Layout(cloth, flaws, original.required)
  for cut in original.cuts.sorted_by(it => it.area.along) {
    area = cut.area
    var from = area.along
    for earlier in slid.cuts {
      is_in_lane = earlier.area.across < area.far_side() and area.across < earlier.area.far_side()
      if is_in_lane { from = max(from, cloth.along.next_start(earlier.area.end())) }
    }

    // A piece that slides off the end is refused, and stays missing unless a gap will hold it.
    start = Lane(area.across, cut.piece.shape, flaws).first_clear_start(from, cloth)
    _ = slid.place(cut.piece, start, area.across)
  }

  fill_gaps(edit slid)
  slid
}
