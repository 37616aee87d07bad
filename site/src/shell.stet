// The picture of the giant clam. Its lips meet along y = 0, and its middle is at x = 0.
import math { pi }
import ./clam { Mood }

const half_width = 196
const folds = 7
const fold_width = 2 * half_width / folds

// How far the top shell rises when it's wide open.
const highest_lift = 132.0

// The folds are deepest in the middle, and alternate up and down.
fn lip_y(edge: Int) -> Int {
  if edge == 0 or edge == 2 * folds { return 0 }
  depth = 17 - (edge - folds).abs()
  if edge % 2 == 0 { -depth } else { depth }
}

fn lip_x(edge: Int) -> Int { edge * fold_width / 2 - half_width }

// The wavy line where the two shells meet, from left to right.
fn trace_lip() -> Text {
  var path = "M{lip_x(0)} 0"
  for edge in 1..=2 * folds {
    middle = (lip_x(edge - 1) + lip_x(edge)) / 2
    path.add("C{middle} {lip_y(edge - 1)} {middle} {lip_y(edge)} {lip_x(edge)} {lip_y(edge)}")
  }

  path
}

// A point on the outline of the top shell, which is half an ellipse.
fn crest(edge: Int) -> Text {
  angle = pi * F64(edge) / F64(2 * folds)
  "{(-F64(half_width) * angle.cos()).round()} {(-84.0 * angle.sin()).round()}"
}

// Each fold of the top shell ends in a lobe. This runs from right to left.
fn trace_lobes() -> Text {
  var path = ""
  for fold in reverse 0..folds { path.add("A62 50 0 0 0 {crest(2 * fold)}") }

  path
}

fn trace_top_ribs() -> Text {
  List
    .filled_by(folds - 1, i => "M{lip_x(2 * i + 2)} {lip_y(2 * i + 2)}L{crest(2 * i + 2)}")
    .join("")
}

// These fan out from the hinge, which is down in the sand.
fn trace_bottom_ribs() -> Text {
  var path = ""
  for edge in 1..2 * folds by 2 {
    x = lip_x(edge)
    path.add("M{x} {lip_y(edge)}Q{x * 4 / 5} 62 {x / 4} 104")
  }

  path
}

const lip = trace_lip()
const top_shell = "{lip}{trace_lobes()}Z"
const bottom_shell = "{lip}C176 58 90 110 0 110C-90 110 -176 58 -196 0Z"
const top_ribs = trace_top_ribs()
const bottom_ribs = trace_bottom_ribs()

// Where each pearl rests on the lower lip, in the order that they're earned.
const pearl_places = [0, -112, 112, -84, 84]

// `openness` is a percentage.
pub view GiantClam(openness: Int, mood: Mood, pearls: Int, wears_earmuffs: Bool) {
  // The first crack is the widest, so that its eyes show as soon as it peeps.
  live lift = highest_lift * (F64(openness) / 100.0).pow(0.55)

  <g class="clam mood-{mood.name}" style.--lift="{@lift.round_to(1)}px">
    <Paints/>
    <ellipse class="footprint" cy="98" rx="175" ry="24"/>
    <rect class="throat" x="-176" width="352" rx="70"/>
    <g class="face"><Eye x={-42}/><Eye x={42}/></g>
    <g class="pearls">
      for i in 0..pearls {
        <circle cx={pearl_places[i]} cy="-36" r="15" fill="url(#pearl)"/>
      }
    </g>
    <g class="top">
      <Mantle/>
      <path class="shell" d={top_shell} fill="url(#top-shell)"/>
      <path class="ribs" d={top_ribs}/>
      <path class="ridge" d={lip} transform="translate(0 -34) scale(0.88 0.7)"/>
      <path class="rim" d={lip}/>
    </g>
    <Mantle/>
    <path class="shell" d={bottom_shell} fill="url(#bottom-shell)"/>
    <path class="ribs" d={bottom_ribs}/>
    <path class="ridge" d={lip} transform="translate(0 36) scale(0.86 0.8)"/>
    <path class="ridge" d={lip} transform="translate(0 68) scale(0.64 0.6)"/>
    <path class="rim" d={lip}/>
    if wears_earmuffs { <Earmuffs/> }
  </g>
}

view Earmuffs() {
  <g class="earmuffs">
    <path class="top" d="M-196 30V-4C-196 -140 196 -140 196 -4V30"/>
    <g class="face">
      for x in [-190, 190] { <ellipse cx={x} rx="34" ry="66"/> }
    </g>
  </g>
}

// The soft, spotted flesh that spills over each lip.
view Mantle() {
  <g class="mantle">
    <path class="fringe" d={lip}/>
    <path class="flesh" d={lip}/>
    <path class="freckles" d={lip} transform="translate(0 -11)"/>
    <path class="freckles" d={lip} transform="translate(0 11)"/>
  </g>
}

view Eye(x: Int) {
  <g transform="translate({x} 0)">
    <g class="eye">
      <ellipse rx="21" ry="23" fill="white"/>
      <g class="pupil">
        <circle r="10.5" fill="#14103a"/>
        <circle cx="-3.5" cy="-4" r="3.5" fill="white"/>
      </g>
      <rect class="lid" x="-23" y="-25" width="46" height="50"/>
    </g>
    <path class="closed-eye" d="M-18 0Q0 16 18 0"/>
  </g>
}

view Paints() {
  <defs>
    <linearGradient id="top-shell" x2="0" y2="1">
      <stop stop-color="#fffaf0"/>
      <stop offset="1" stop-color="#f3cdbd"/>
    </linearGradient>
    <linearGradient id="bottom-shell" x2="0" y2="1">
      <stop stop-color="#fdeedd"/>
      <stop offset="1" stop-color="#c996a0"/>
    </linearGradient>
    <radialGradient id="pearl" cx="0.35" cy="0.3" r="0.8">
      <stop offset="0.2" stop-color="white"/>
      <stop offset="0.6" stop-color="#f3c9ec"/>
      <stop offset="1" stop-color="#a99ce8"/>
    </radialGradient>
  </defs>
}
