// What becomes of a flaw when the panels are cut.
import ./flaw { Flaw }
import ./layout { Cut, spoils }
import ./progress { Progress }

pub fn fate_of(flaw: Flaw, progress: Progress) -> Text {
  if progress.bolt.cloth.part_of(flaw.area()) is none { return "Off the cloth" }

  spoiled = progress.ticks.map(tick => tick.cut()).filter(cut => spoils(flaw, cut))
  if not spoiled.is_empty() { return "Spoils {marks_of(spoiled)}" }

  // Any other flaw can only touch a panel in its hem.
  touched = progress.on_bolt().map(laid => laid.cut).filter(cut => cut.area.overlaps(flaw.area()))
  if not touched.is_empty() { return "In the hem of {marks_of(touched)}" }
  if flaw.along < progress.used() { "Cut around" } else { "In the uncut cloth" }
}

fn marks_of(cuts: [Cut]) -> Text { cuts.map(cut => cut.piece.mark()).join(" and ") }
