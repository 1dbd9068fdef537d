// A scale drawing of some cloth and the pieces on it.
import ../desk
import ../rules/area { Area }
import ../rules/cloth { Cloth }
import ../rules/layout { Cut }
import ../rules/progress { Laid, Stage }

// `shown` is the part of the cloth to draw.
pub view Drawing(cloth: Cloth, shown: Area, pieces: [Laid], children: view(), ...div) {
  in_view = pieces.filter(laid => laid.cut.area.overlaps(shown))

  <div class="drawing" style.aspect-ratio={proportions(shown)} ...>
    <Brocade cloth={cloth} shown={shown}/>
    // A fixed order keeps each piece's element in place, so that it slides when the plan changes.
    for laid in in_view.sorted_by(it => (it.cut.piece.line, it.cut.piece.number)) key id_of(laid) {
      <Tissue cut={laid.cut} stage={laid.stage} shown={shown}/>
    }
    children()
  </div>
}

// A cut never slides, and may share its mark with others.
fn id_of(laid: Laid) -> Text {
  (mark, area) = (laid.cut.piece.mark(), laid.cut.area)
  if laid.stage == :planned { mark } else { "{mark} {area.along} {area.across}" }
}

pub fn proportions(area: Area) -> F64 { F64(area.length) / F64(area.width) }

pub fn percent(part: Int, whole: Int) -> F64 { F64(100 * part) / F64(whole) }

// A box over an area of the cloth.
pub view Over(area: Area, shown: Area, children: view(), ...div) {
  <div
    class="over"
    style.left="{percent(area.along - shown.along, shown.length)}%"
    style.top="{percent(area.across - shown.across, shown.width)}%"
    style.width="{percent(area.length, shown.length)}%"
    style.height="{percent(area.width, shown.width)}%"
    ...
  >
    children()
  </div>
}

// These are the classes in drawing.css, which the lines of the list take in turn.
const tints: List<Literal> = ["tint-0", "tint-1", "tint-2", "tint-3", "tint-4", "tint-5"]

pub fn tint_of(line: Int) -> Literal { tints[line % tints.size] }

// A piece is drawn as its paper pattern, until it's cut.
view Tissue(cut: Cut, stage: Stage, shown: Area) {
  part = cut.area.within(shown) else return
  hem = (part.end() - cut.body().end()).clamp(0, part.length)
  mark = cut.piece.mark()

  <Over area={part} shown={shown} class="tissue {tint_of(cut.piece.line)} is-{stage.name}">
    <span class="caption">
      <b style.--letters={mark.size}>{mark}</b>
      <span>
        if stage == :planned { {desk.job.name_of(cut.piece)} } else { {stage.label} }
      </span>
    </span>
    <span class="hem" style.width="{percent(hem, part.length)}%"></span>
  </Over>
}

// A legend's entries for how pieces are drawn.
pub view StageKeys() {
  <li><i class="key"></i>"Planned"</li>
  <li><i class="key is-cut"></i>"Cut"</li>
  <li><i class="key is-spoiled"></i>"Spoiled or spare"</li>
}

// The motif is only a stand-in, but it repeats at the real cloth's intervals.
view Brocade(cloth: Cloth, shown: Area) {
  // A pattern is found by its id, so each drawing on the page needs its own. A fill can hold a
  // number, but not a text such as `page.uuid` gives.
  var id = Random.below(1 << 52)

  (along, across) = (cloth.along, cloth.across)

  <svg
    class="brocade"
    viewBox="{shown.along} {shown.across} {shown.length} {shown.width}"
    aria-hidden="true"
  >
    if not (along.is_blank() and across.is_blank()) {
      <pattern
        id="weave-{@id}"
        patternUnits="userSpaceOnUse"
        x={along.first_start()}
        y={across.first_start()}
        width={if along.is_blank() { across.step } else { along.step }}
        height={if across.is_blank() { along.step } else { across.step }}
        viewBox="0 0 40 40"
        preserveAspectRatio="none"
      >
        <path class="vine" d="M0 20C9 20 9 0 20 0S31 20 40 20C31 20 31 40 20 40S9 20 0 20"/>
        <path d="M16 18C18 11 28 13 28 20S18 29 16 22L11 24L13 21L9 20L13 19L11 16Z"/>
        <path d="M30 19Q31 9 20 7Q28 11 30 19M30 21Q31 31 20 33Q28 29 30 21"/>
        <path d="M0 0H5Q1 1 0 8M40 0H35Q39 1 40 8M0 40H5Q1 39 0 32M40 40H35Q39 39 40 32"/>
        <path class="seeds" d="M18 20Q22 15 26 20Q22 25 18 20"/>
      </pattern>
      <rect x={shown.along} width={shown.length} height={cloth.width} fill="url(#weave-{@id})"/>
    }
  </svg>
}
