// What becomes of a flaw when the panels are cut.
import ./flaw { Flaw }
import ./layout { Layout }

pub fn fate_of(flaw: Flaw, layout: Layout) -> Text {
  if layout.cloth.part_of(flaw.area()) is none { return "Off the cloth" }

  // A layout only lets a flaw touch a panel in its hem.
  marks = layout.cuts.filter(cut => cut.area.overlaps(flaw.area())).map(cut => cut.piece.mark())
  if not marks.is_empty() { return "In the hem of {marks.join(" and ")}" }
  if flaw.along < layout.used() { "Cut around" } else { "In the uncut cloth" }
}
