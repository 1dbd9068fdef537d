// Plans the pieces that are left once cutting has begun. The claim's plans never come this way.
import ./comparison { Comparison }
import ./flaw { Flaw }
import ./layout { Layout }
import ./mending { max_pieces_moved }
import ./panel { Piece }
import ./plan { Plan, better_of, topped_up_like }
import ./room { fill_gaps }
import ./search { is_slow_to_search, lay_out }

// Plans some of the job's pieces again, around other flaws. A fresh search has to beat keeping to
// either of these plans, so that a cutter who has followed one of them loses nothing by it.
pub fn replanned(plans: Comparison, flaws: [Flaw], pieces: [Piece]) -> Plan {
  claim result.bolt.cloth == plans.actual.bolt.cloth
  claim result.bolt.flaws == flaws and result.bolt.required == pieces

  var like_actual = laid_like(plans.actual.bolt, flaws, pieces)
  fill_gaps(edit like_actual)
  var best = topped_up_like(plans.actual.top_up, like_actual)

  if plans.flawless.bolt.cuts != plans.actual.bolt.cuts {
    var like_flawless = laid_like(plans.flawless.bolt, flaws, pieces)
    missing_anyway = Set.of(plans.flawless.bolt.missing)
    if like_flawless.missing.count(piece => not missing_anyway.has(piece)) <= max_pieces_moved {
      fill_gaps(edit like_flawless)
      best = better_of(best, topped_up_like(plans.flawless.top_up, like_flawless))
    }
  }

  cloth = plans.actual.bolt.cloth
  if is_slow_to_search(cloth, pieces) { return best }
  better_of(best, Plan(lay_out(cloth, flaws, pieces))).improved()
}

// Gives each of the model's places that's still good to its own piece, or else to one of that
// shape.
fn laid_like(model: Layout, flaws: [Flaw], pieces: [Piece]) -> Layout {
  claim result.cloth == model.cloth and result.flaws == flaws and result.required == pieces

  var bolt = Layout(model.cloth, flaws, pieces)
  for cut in model.cuts {
    piece = if bolt.missing.has(cut.piece) {
      cut.piece
    } else {
      bolt.missing.first_where(other => other.shape == cut.piece.shape) else continue
    }

    _ = bolt.place(piece, cut.area.along, cut.area.across)
  }

  bolt
}
