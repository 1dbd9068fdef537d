// The panels that the wardrobe needs.
import ./area { Area, covers }
import ./cloth { Distance, Length, Width }
import ./flaw { Flaw }

// A panel's size as it's cut. Its top is toward the cut end of the bolt, and the last `hem`
// centimetres of its length are its hem allowance.
pub data Shape { length: Length, width: Width, hem: Distance } where hem < length

pub fn Shape.at(self, along: Int, across: Int) -> Area {
  // From this corner, the panel's length runs along the cloth, and its width across.
  claim every down: Int {
    every over: Int {
      covers(result, down, over) == (0 <= down - along < @length and 0 <= over - across < @width)
    }
  }

  Area { along, across, length: @length, width: @width }
}

// How much of the panel, from its top, has to be clear of this flaw. A minor one may be in the hem.
pub fn Shape.length_clear_of(self, flaw: Flaw) -> Int {
  if flaw.is_visible { @length } else { @length - @hem }
}

pub const max_quantity = 200

pub type Quantity = Int where 1 <= it <= max_quantity

// One line of the wardrobe's list, such as four skirt panels. A job keeps its panels in the order
// of their letters, which can't change once cutting has begun. So a line that's then removed keeps
// its place, and a copy goes last, and says which line it was listed below.
pub data Panel {
  name: Text,
  shape: Shape,
  quantity: Quantity,
  is_removed: Bool = false,
  copied_from: Int? = none,
}

// Just what the buyer entered.
pub fn Panel.as_entered(self) -> Panel {
  claim result.name == @name and result.quantity == @quantity and result.shape == @shape

  Panel { ..self, is_removed: false, copied_from: none }
}

// The lines that the buyer sees, from the top.
pub fn listed_lines(panels: [Panel]) -> List<Int> {
  // No line is lost or shown twice.
  claim every line: Int {
    result.count(other => other == line)
      == if 0 <= line < panels.size and not panels[line].is_removed { 1 } else { 0 }
  }

  claim result == order_of(panels).filter(line => not panels[line].is_removed)

  var lines = List<Int>()
  for line, panel in panels {
    invariant lines == order_of(panels[..line])

    if panel.copied_from is some(original) and lines.find(original) is some(above) {
      lines.insert(above + 1, line)
    } else {
      lines.push(line)
    }
  }

  lines.filter(line => not panels[line].is_removed)
}

// Each line went to the bottom when it was added, unless it was a copy.
spec fn order_of(panels: [Panel]) -> [Int] {
  claim every line in result { 0 <= line < panels.size }
  claim every line: Int {
    result.count(other => other == line) == if 0 <= line < panels.size { 1 } else { 0 }
  }

  last = panels.last() else return []
  line = panels.size - 1
  earlier = order_of(panels[..line])
  if last.copied_from is some(original) and earlier.find(original) is some(above) {
    earlier[..above + 1] + [line] + earlier[above + 1..]
  } else {
    earlier + [line]
  }
}

// What those lines say.
pub fn entries_of(panels: [Panel]) -> List<Panel> {
  listed_lines(panels).map(line => panels[line].as_entered())
}

// The second list reads as the first does, but has what this line says twice running.
pub spec fn repeats_line(panels: [Panel], longer: [Panel], line: Int) -> Bool {
  before = entries_of(panels)
  any place, listed in listed_lines(panels) {
    listed == line and entries_of(longer) == before[..place + 1] + before[place..]
  }
}

pub proof fn a_copy_is_listed_below(panels: [Panel], longer: [Panel], line: Int) {
  require 0 <= line < panels.size and not panels[line].is_removed
  require longer == panels + [Panel { ..panels[line], copied_from: line }]
  claim repeats_line(panels, longer, line)

  spec order = order_of(panels)
  prove longer[..panels.size] == panels
  prove order.count(other => other == line) == 1
  prove order.has(line)
  spec above = order.find(line) else 0
  spec head = order[..above]
  spec tail = order[above + 1..]
  prove order == head + [line] + tail
  prove order_of(longer) == head + [line] + [panels.size] + tail

  spec upper = head.filter(it => not panels[it].is_removed)
  spec lower = tail.filter(it => not panels[it].is_removed)
  prove listed_lines(panels) == upper + [line] + lower
  filter_same(head, it => not longer[it].is_removed, it => not panels[it].is_removed)
  filter_same(tail, it => not longer[it].is_removed, it => not panels[it].is_removed)
  prove listed_lines(longer) == upper + [line] + [panels.size] + lower

  spec before = entries_of(panels)
  prove listed_lines(panels)[upper.size] == line
  prove entries_of(longer) == before[..upper.size + 1] + before[upper.size..]
}

pub proof fn plain_lines_are_listed_in_order(panels: [Panel]) {
  require every panel in panels { panel.copied_from is none and not panel.is_removed }
  claim order_of(panels) == range_list(0, panels.size)
  claim listed_lines(panels) == range_list(0, panels.size)

  if not panels.is_empty() { plain_lines_are_listed_in_order(panels[..panels.size - 1]) }
}

// One thing to cut. `line` is its panel's letter, counted from 0, and `number` counts that panel's
// pieces from 1.
pub data Piece { line: Int, number: Int, shape: Shape }

// These are in the list's order, which settles the ties in a plan. Going by their letters would let
// a tick change the claim.
pub fn pieces_of(panels: [Panel]) -> List<Piece> {
  // Each piece that the list asks for is there once, and there are no others.
  claim every piece: Piece {
    result.count(other => other == piece) == if is_required(piece, panels) { 1 } else { 0 }
  }

  var pieces = List<Piece>()
  lines = listed_lines(panels)
  for at, line in lines {
    panel = panels[line]
    for done in 0..panel.quantity {
      invariant every piece: Piece {
        is_done = lines[..at].has(piece.line) or (piece.line == line and piece.number <= done)
        pieces.count(other => other == piece)
          == if is_required(piece, panels) and is_done { 1 } else { 0 }
      }

      pieces.push(Piece { line, number: done + 1, shape: panel.shape })
    }
  }

  pieces
}

pub spec fn is_required(piece: Piece, panels: [Panel]) -> Bool {
  0 <= piece.line < panels.size
    and not panels[piece.line].is_removed
    and 1 <= piece.number <= panels[piece.line].quantity
    and piece.shape == panels[piece.line].shape
}

// Lines are lettered as a spreadsheet's columns are: A to Z, and then AA.
pub fn letter_of(line: Int) -> Text {
  last = "{Char(u8(65 + line % 26))}"
  if line < 26 { last } else { letter_of(line / 26 - 1) + last }
}

// The mark that the cutter chalks on a piece, such as B2.
pub fn Piece.mark(self) -> Text { "{letter_of(@line)}{@number}" }

expect [0, 25, 26, 52].map(letter_of) == ["A", "Z", "AA", "BA"]

test "no two lines share a letter" { expect Set.of(List.filled_by(1000, letter_of)).size == 1000 }

test "a list of panels gives a marked piece for each one that's needed" {
  shape = Shape { length: 100, width: 50, hem: 5 }
  panels = [
    Panel { name: "Cloak", shape, quantity: 1 },
    Panel { name: "Skirt", shape, quantity: 2 },
  ]
  expect pieces_of(panels).map(piece => piece.mark()) == ["A1", "B1", "B2"]
}
