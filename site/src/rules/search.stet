// Looks for the layout that places the most, and among those the shortest.
//
// This is a beam search. It works down the cloth a piece at a time, and keeps the least wasteful
// drafts at each step. It only proposes: `Layout.place` has the last word on each piece.
import ./area { Area }
import ./cloth { Cloth }
import ./flaw { Flaw }
import ./lanes { Lane, lanes_for }
import ./layout { Layout }
import ./panel { Piece, Shape }
import ./room { fill_gaps, is_full }

// The search does about as much work as looking at this many lanes, which takes a tenth of a second
// or two. Ranking a batch's moves costs about as much as `ranking_effort` lanes do.
const effort = 2_000_000
const ranking_effort = 30
const max_drafts = 300

// Pieces of one shape are interchangeable, so the search only counts them.
type Batch { shape: Shape, pieces: List<Piece>, lanes: List<Lane> }

type Search { cloth: Cloth, batches: List<Batch>, seams: Set<Int> }

data Move { batch: Int, area: Area }

// A layout so far. Its moves are in order along the cloth.
type Draft {
  moves: List<Move> = [],
  // How many pieces of each batch are still to be placed.
  left: List<Int>,
  // Where the latest piece starts. No later piece starts before it.
  floor: Int,
  // The pieces that reach past the floor, each lengthened to the pattern's next start.
  front: List<Area> = [],
  placed_area: Int = 0,
  used: Int = 0,
}

// A move that could follow one of the drafts, and the cloth that would then have been wasted.
data Option { draft: Int, move: Move, waste: Int }

pub fn lay_out(cloth: Cloth, flaws: [Flaw], pieces: [Piece]) -> Layout {
  claim result.cloth == cloth and result.flaws == flaws and result.required == pieces
  claim is_full(result)

  search = Search(cloth, flaws, pieces)
  var layout = Layout(cloth, flaws, pieces), taken = List.filled(search.batches.size, 0)
  for move in search.best_draft().moves {
    piece = search.batches[move.batch].pieces[taken[move.batch]]
    taken[move.batch] += 1
    if not layout.place(piece, move.area.along, move.area.across) {
      panic("the search proposed a cut that breaks a rule")
    }
  }

  // The search never looks back, so it can leave a gap that would hold a missing piece.
  fill_gaps(edit layout)
  layout
}

fn Search.new(cloth: Cloth, flaws: [Flaw], pieces: [Piece]) -> Search {
  // A piece that's too wide can't be placed, so it mustn't take a share of the effort.
  narrow_enough = pieces.filter(piece => cloth.is_wide_enough_for(piece.shape.width))
  var by_shape = Map<Shape, List<Piece>>()
  for piece in narrow_enough { by_shape.get_or_insert(piece.shape, []).push(piece) }

  var batches = by_shape.map((shape, alike) => Batch {
    shape,
    pieces: alike,
    lanes: lanes_for(shape, cloth, flaws),
  })

  // Ties go to the widest, and the order of the wardrobe's list makes no difference.
  batches.sort_by(batch => (-batch.shape.width, -batch.shape.length, batch.shape.hem))
  Search { cloth, seams: seams_of(batches, cloth), batches }
}

// The places across the cloth where a piece would leave just enough room for others above it, and
// enough for one more below.
fn seams_of(batches: [Batch], cloth: Cloth) -> Set<Int> {
  narrowest = batches.map(batch => batch.shape.width).min() else 0
  var seams = Set<Int>()
  seams.add(cloth.across.first_start())
  for across in 0..cloth.width {
    if not seams.has(across) { continue }
    for batch in batches {
      next = cloth.across.next_start(across + batch.shape.width)
      if next + 2 * narrowest <= cloth.width { seams.add(next) }
    }
  }

  seams
}

fn Search.best_draft(self) -> Draft {
  left: List<Int> = @batches.map(batch => batch.pieces.size)
  effort_per_draft = left.sum() * @batches.sum(batch => batch.lanes.size + ranking_effort)
  breadth = (effort / max(effort_per_draft, 1)).clamp(1, max_drafts)

  var best = Draft { left, floor: @cloth.along.first_start() }, drafts: List<Draft> = [best]
  while not drafts.is_empty() {
    drafts = @next_drafts(drafts, breadth)
    for draft in drafts {
      if (-draft.placed_area, draft.used) < (-best.placed_area, best.used) { best = draft }
    }
  }

  best
}

// Returns up to `breadth` different drafts, which each have one more piece.
fn Search.next_drafts(self, drafts: [Draft], breadth: Int) -> List<Draft> {
  var kept = List<Draft>(), seen = Set<(List<Int>, List<Area>)>()
  for option in @ranked_options(drafts) {
    draft = @after(drafts[option.draft], option.move)
    if seen.add((draft.left, draft.front)) { kept.push(draft) }
    if kept.size == breadth { break }
  }

  kept
}

// Waste alone would favor drafts that put off the awkward pieces. So options compete first with
// those that leave the same pieces to place, and the best of each such group comes before any
// group's second best.
fn Search.ranked_options(self, drafts: [Draft]) -> List<Option> {
  var groups = Map<List<Int>, List<Option>>()
  for index, draft in drafts {
    for batch, count in draft.left {
      if count == 0 { continue }
      var left = draft.left
      left[batch] -= 1
      edit group = groups.get_or_insert(left, [])
      for move in @moves_for(draft, batch) {
        group.push(Option { draft: index, move, waste: @waste_after(draft, move.area) })
      }
    }
  }

  var ranked = List<(Int, Option)>()
  for _, edit group in groups {
    group.sort_by(option => option.waste)
    for rank, option in group { ranked.push((rank, option)) }
  }

  ranked.sorted_by(((rank, option)) => (rank, option.waste)).map(it => it.1)
}

// Most lanes differ from their neighbors by a useless centimetre. Those that are worth trying have
// the piece pushed up against an edge, a flaw or another piece, or are at a seam.
fn Search.moves_for(self, draft: Draft, index: Int) -> List<Move> {
  batch = @batches[index]
  starts = batch.lanes.map(
    lane => lane.first_clear_start(draft.free_from(lane.across, batch.shape.width), @cloth)
  )

  var moves = List<Move>()
  for i, start in starts {
    if start + batch.shape.length > @cloth.length { continue }
    across = batch.lanes[i].across
    is_snug = i == 0 or i == starts.size - 1 or starts[i - 1] > start or starts[i + 1] > start
    if is_snug or @seams.has(across) {
      moves.push(Move { batch: index, area: batch.shape.at(start, across) })
    }
  }

  moves
}

// Returns how far along a strip of the cloth has been taken.
fn Draft.free_from(self, across: Int, width: Int) -> Int {
  var from = @floor
  for area in @front {
    if area.across < across + width and across < area.far_side() { from = max(from, area.end()) }
  }

  from
}

fn Search.after(self, draft: Draft, move: Move) -> Draft {
  floor = move.area.along
  var left = draft.left
  left[move.batch] -= 1
  front = (draft.front + [move.area])
    .filter(area => area.end() > floor)
    .map(area => Area { ..area, along: floor, length: @cloth.along.next_start(area.end()) - floor })

  Draft {
    moves: draft.moves + [move],
    left,
    floor,
    front: front.sorted_by(area => area.across),
    placed_area: draft.placed_area + move.area.length * move.area.width,
    used: max(draft.used, move.area.end()),
  }
}

// The square centimetres that no piece has, and that no later piece could have.
fn Search.waste_after(self, draft: Draft, area: Area) -> Int {
  behind = area.along * @cloth.width
  ahead = draft.front.sum(other => max(other.end() - area.along, 0) * other.width)
  to_next_start = (@cloth.along.next_start(area.end()) - area.end()) * area.width
  behind + ahead + to_next_start - draft.placed_area
}
