// `lay_out` looks for the layout that places the most, and among those the shortest. If that leaves
// pieces over, `share_out` looks for the one that needs the least new cloth.
//
// Each is a beam search. It works down the cloth a piece at a time, and keeps the least wasteful
// drafts at each step. It only proposes: `Layout.place` has the last word on each piece.
import ./area { Area }
import ./cloth { Cloth }
import ./flaw { Flaw }
import ./lanes { Lane, lanes_for }
import ./layout { Layout }
import ./panel { Piece, Shape }
import ./room { fill_gaps, is_full }

// The search does about as much work as looking at this many lanes, which takes a tenth of a second
// or two. Ranking a batch's moves costs about as much as `ranking_effort` lanes do.
const effort = 2_000_000
const ranking_effort = 30
const max_drafts = 300

// Pieces of one shape are interchangeable, so the search only counts them.
type Batch { shape: Shape, pieces: List<Piece>, lanes: List<Lane> }

// A job of up to `few_pieces` is small, and is searched almost fully. Past four, that now and then
// loses a layout, which only does no harm where there's a first plan to fall back on.
table Goal        | few_pieces: Int {
  most_area       | 4
  least_new_cloth | 6
}

type Search { goal: Goal, cloth: Cloth, is_small: Bool, batches: List<Batch>, is_seam: List<Bool> }

data Move { batch: Int, area: Area }

// A layout so far. Its moves are in order along the cloth.
type Draft {
  moves: List<Move> = [],
  // How many pieces of each batch are still to be placed.
  left: List<Int>,
  // Where the latest piece starts. No later piece starts before it.
  floor: Int,
  // The pieces that reach past the floor, each lengthened to the pattern's next start.
  front: List<Area> = [],
  placed_area: Int = 0,
  used: Int = 0,
  // On new cloth, which of the bolt's endings this carries on from. The better ones come first.
  ending: Int = 0,
}

// A move that could follow one of the drafts, and the cloth that would then have been wasted.
data Option { draft: Int, move: Move, waste: Int }

pub fn lay_out(cloth: Cloth, flaws: [Flaw], pieces: [Piece]) -> Layout {
  claim result.cloth == cloth and result.flaws == flaws and result.required == pieces
  claim is_full(result)

  search = Search(:most_area, cloth, flaws, pieces)
  var layout = Layout(cloth, flaws, pieces), taken = List.filled(search.batches.size, 0)
  search.cut_out(search.fullest_draft(), edit layout, edit taken)

  // The search never looks back, so it can leave a gap that would hold a missing piece.
  fill_gaps(edit layout)
  layout
}

// Returns layouts of the bolt and of the new cloth, or none if it finds no way to fit the pieces on
// the two. The bolt may still have a gap that would hold one of the new cloth's pieces.
pub fn share_out(
  cloth: Cloth,
  flaws: [Flaw],
  pieces: [Piece],
  new_cloth: Cloth,
) -> (Layout, Layout)? {
  // The two searches then have the same batches.
  require new_cloth.width == cloth.width and new_cloth.across == cloth.across
  claim if result is some((bolt, top_up)) {
    bolt.cloth == cloth
      and bolt.flaws == flaws
      and bolt.required == pieces
      and top_up.cloth == new_cloth
      and top_up.required == bolt.missing
  }

  on_bolt = Search(:least_new_cloth, cloth, flaws, pieces)

  // Such a job has kept the buyer waiting long enough already.
  if on_bolt.effort_per_draft() > effort { return none }

  on_new_cloth = Search(:least_new_cloth, new_cloth, [], pieces)
  endings = on_bolt.endings().filter(ending => on_new_cloth.might_hold(ending.left))
  rest = try on_new_cloth.shortest_after(endings)

  var bolt = Layout(cloth, flaws, pieces), taken = List.filled(on_bolt.batches.size, 0)
  on_bolt.cut_out(endings[rest.ending], edit bolt, edit taken)
  var top_up = Layout(new_cloth, [], bolt.missing)
  on_new_cloth.cut_out(rest, edit top_up, edit taken)
  (bolt, top_up)
}

// Whether searching for this many pieces, of this many sizes, takes more than the usual effort.
pub fn is_slow_to_search(cloth: Cloth, pieces: [Piece]) -> Bool {
  Search(:most_area, cloth, [], pieces).effort_per_draft() > effort
}

// `taken` counts the pieces of each batch that have been placed.
fn Search.cut_out(self, draft: Draft, edit layout: Layout, edit taken: List<Int>) {
  claim layout.cloth == old layout.cloth and layout.flaws == old layout.flaws
  claim layout.required == old layout.required

  for move in draft.moves {
    piece = @batches[move.batch].pieces[taken[move.batch]]
    taken[move.batch] += 1
    if not layout.place(piece, move.area.along, move.area.across) {
      panic("the search proposed a cut that breaks a rule")
    }
  }
}

fn Search.new(goal: Goal, cloth: Cloth, flaws: [Flaw], pieces: [Piece]) -> Search {
  // A piece that's too wide can't be placed, so it mustn't take a share of the effort.
  narrow_enough = pieces.filter(piece => cloth.is_wide_enough_for(piece.shape.width))
  var by_shape = Map<Shape, List<Piece>>()
  for piece in narrow_enough { by_shape.get_or_insert(piece.shape, []).push(piece) }

  var batches = by_shape.map((shape, alike) => Batch {
    shape,
    pieces: alike,
    lanes: lanes_for(shape, cloth, flaws),
  })

  // Ties go to the widest, and the order of the wardrobe's list makes no difference.
  batches.sort_by(batch => (-batch.shape.width, -batch.shape.length, batch.shape.hem))
  is_small = narrow_enough.size <= goal.few_pieces
  Search { goal, cloth, is_small, is_seam: seams_of(batches, cloth, is_small), batches }
}

// Marks the places across the cloth where a piece would leave just enough room for others above it,
// and enough for one more below.
fn seams_of(batches: [Batch], cloth: Cloth, is_small: Bool) -> List<Bool> {
  narrowest = batches.map(batch => batch.shape.width).min() else 0
  var is_seam = List.filled_by(cloth.width, across => across == cloth.across.first_start())
  for batch in batches {
    // Seams that a small job has too few pieces to reach would crowd out its better drafts.
    abreast = if is_small { batch.pieces.size } else { cloth.width / batch.shape.width }
    for _ in 0..abreast {
      for across in reverse 0..cloth.width {
        if not is_seam[across] { continue }
        next = cloth.across.next_start(across + batch.shape.width)
        if next + 2 * narrowest <= cloth.width { is_seam[next] = true }
      }
    }
  }

  is_seam
}

fn Search.effort_per_draft(self) -> Int {
  pieces = @batches.sum(batch => batch.pieces.size)
  pieces * @batches.sum(batch => batch.lanes.size + ranking_effort)
}

// How many drafts to keep at each step. The bolt and the new cloth share one search's effort.
fn Search.breadth(self) -> Int {
  share = if @goal == :most_area { effort } else { effort / 2 }
  (share / max(@effort_per_draft(), 1)).clamp(1, max_drafts)
}

fn Search.blank_draft(self) -> Draft {
  Draft { left: @batches.map(batch => batch.pieces.size), floor: @cloth.along.first_start() }
}

fn Search.fullest_draft(self) -> Draft {
  breadth = @breadth()
  var best = @blank_draft(), drafts: List<Draft> = [best]
  while not drafts.is_empty() {
    drafts = @next_drafts(drafts, breadth)
    for draft in drafts {
      if (-draft.placed_area, draft.used) < (-best.placed_area, best.used) { best = draft }
    }
  }

  best
}

// The ways to finish with the bolt: the shortest draft for each choice of pieces to leave over,
// unless another draft places one of those too. The fullest come first, and then the shortest.
fn Search.endings(self) -> List<Draft> {
  breadth = @breadth()
  var by_left = Map<List<Int>, Draft>(), drafts: List<Draft> = [@blank_draft()]
  while not drafts.is_empty() {
    for draft in drafts {
      if by_left.get(draft.left) is some(rival) and rival.used <= draft.used { continue }
      by_left[draft.left] = draft
      for batch in 0..@batches.size {
        var one_more = copy draft.left
        one_more[batch] += 1
        _ = by_left.swap_remove(one_more)
      }
    }

    drafts = @next_drafts(drafts, breadth)
  }

  by_left.values().sorted_by(draft => (-draft.placed_area, draft.used))
}

// False if these pieces are too long for the cloth, or have more area than it has.
fn Search.might_hold(self, left: [Int]) -> Bool {
  var area = 0
  for i, batch in @batches {
    if left[i] > 0 and batch.shape.length > @cloth.length { return false }
    area += left[i] * batch.shape.length * batch.shape.width
  }

  area <= @cloth.length * @cloth.width
}

// Carries all the bolt's endings on over the new cloth, in one search. Each joins it when the other
// drafts have as many pieces left. The drafts stay in order of their endings, which settles ties.
fn Search.shortest_after(self, endings: [Draft]) -> Draft? {
  breadth = @breadth()
  counts = endings.map(ending => ending.left.sum())
  var drafts = List<Draft>()
  for count in reverse 0..=try counts.max() {
    drafts = @next_drafts(drafts, breadth)
    for ending, bolt in endings {
      if counts[ending] != count { continue }
      drafts.push(Draft { left: bolt.left, floor: 0, placed_area: bolt.placed_area, ending })
    }

    drafts.sort_by(draft => draft.ending)
  }

  drafts.min_by(draft => (draft.used, draft.ending))
}

// Returns up to `breadth` different drafts, which each have one more piece.
fn Search.next_drafts(self, drafts: [Draft], breadth: Int) -> List<Draft> {
  var kept = List<Draft>(), least_used = Map<(List<Int>, List<Area>), Int?>()
  for options in @options_by_rank(drafts) {
    for option in options.sorted_by(it => it.waste) {
      draft = @after(drafts[option.draft], option.move)
      edit least = least_used.get_or_insert((draft.left, draft.front), none)

      // Drafts that match go on alike. Only a small job has room for one that's just shorter.
      if least is some(used) and not (@is_small and draft.used < used) { continue }
      least = draft.used
      kept.push(draft)
      if kept.size == breadth { return kept }
    }
  }

  kept
}

// Waste alone would favor drafts that put off the awkward pieces. So options compete first with
// those that leave the same pieces to place, and the best of each such group comes before any
// group's second best.
fn Search.options_by_rank(self, drafts: [Draft]) -> List<List<Option>> {
  var groups = Map<List<Int>, List<Option>>()
  for index, draft in drafts {
    for batch, count in draft.left {
      if count == 0 { continue }
      var left = draft.left
      left[batch] -= 1
      edit group = groups.get_or_insert(left, [])
      for move in @moves_for(draft, batch) {
        group.push(Option { draft: index, move, waste: @waste_after(draft, move.area) })
      }
    }
  }

  var by_rank = List<List<Option>>()
  for left, edit group in groups {
    group.sort_by(option => option.waste)

    // If no more pieces follow, the shortest option is the best, however much it wastes.
    if @is_small or (@goal == :least_new_cloth and left.sum() == 0) {
      shortest = group.min_by(option => max(drafts[option.draft].used, option.move.area.end()))
      if shortest is some(option) {
        group.insert(if left.sum() == 0 { 0 } else { 1 }, option)
      }
    }

    to_come = if @goal == :least_new_cloth { @waste_to_come(left) } else { 0 }
    for rank, option in group {
      if rank == by_rank.size { by_rank.push([]) }
      by_rank[rank].push(Option { ..option, waste: option.waste + to_come })
    }
  }

  by_rank
}

// A piece that's put off will still waste cloth, on the bolt or the new cloth. This guesses how
// much, from what it would waste in a row of its own kind.
fn Search.waste_to_come(self, left: [Int]) -> Int {
  var waste = 0
  for i, batch in @batches {
    (shape, step) = (batch.shape, @cloth.along.step)
    row = shape.length.ceil_div(step) * step * @cloth.width
    waste += left[i] * (row / (@cloth.width / shape.width) - shape.length * shape.width)
  }

  waste
}

// Most lanes differ from their neighbors by a useless centimetre. Those that are worth trying have
// the piece pushed up against an edge, a flaw or another piece, or are at a seam.
fn Search.moves_for(self, draft: Draft, index: Int) -> List<Move> {
  batch = @batches[index]
  starts = batch.lanes.map(
    lane => lane.first_clear_start(draft.free_from(lane.across, batch.shape.width), @cloth)
  )

  var moves = List<Move>()
  for i, start in starts {
    if start + batch.shape.length > @cloth.length { continue }
    across = batch.lanes[i].across
    is_snug = i == 0 or i == starts.size - 1 or starts[i - 1] > start or starts[i + 1] > start
    if is_snug or @is_seam[across] {
      moves.push(Move { batch: index, area: batch.shape.at(start, across) })
    }
  }

  moves
}

// Returns how far along a strip of the cloth has been taken.
fn Draft.free_from(self, across: Int, width: Int) -> Int {
  var from = @floor
  for area in @front {
    if area.across < across + width and across < area.far_side() { from = max(from, area.end()) }
  }

  from
}

fn Search.after(self, draft: Draft, move: Move) -> Draft {
  floor = move.area.along
  var left = draft.left
  left[move.batch] -= 1
  front = (draft.front + [move.area])
    .filter(area => area.end() > floor)
    .map(area => Area { ..area, along: floor, length: @cloth.along.next_start(area.end()) - floor })

  Draft {
    moves: draft.moves + [move],
    left,
    floor,
    front: front.sorted_by(area => area.across),
    placed_area: draft.placed_area + move.area.length * move.area.width,
    used: max(draft.used, move.area.end()),
    ending: draft.ending,
  }
}

// The square centimetres that no piece has, and that no later piece could have.
fn Search.waste_after(self, draft: Draft, area: Area) -> Int {
  behind = area.along * @cloth.width
  ahead = draft.front.sum(other => max(other.end() - area.along, 0) * other.width)
  to_next_start = (@cloth.along.next_start(area.end()) - area.end()) * area.width
  behind + ahead + to_next_start - draft.placed_area
}
