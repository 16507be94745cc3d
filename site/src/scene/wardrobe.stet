// The line drawings of the townsfolk, as SVG paths. Everyone faces right with their feet at the
// origin, their hips at -9, their shoulders at -19 and the top of their head at -28.
import ../rules/census { Trade }
import ./cast { Stance }

pub type Fill = black | paper | red | hollow

// Every shape is outlined in black.
pub data Shape { fill: Fill, path: Text }

fn black(path: Str) -> Shape { Shape { fill: :black, path } }
fn paper(path: Str) -> Shape { Shape { fill: :paper, path } }
fn red(path: Str) -> Shape { Shape { fill: :red, path } }
fn line(path: Str) -> Shape { Shape { fill: :hollow, path } }

fn oval(x: F64, y: F64, across: F64, up: F64) -> Text {
  "M{x - across} {y}a{across} {up} 0 1 0 {2.0 * across} 0a{across} {up} 0 1 0 {-2.0 * across} 0"
}

const coat = "M-4.5-8L-3.5-19Q0-21 3.5-19L4.5-8Z"
const gown = "M-7-4L-3-19Q0-21 3-19L7-4Z"
const paunch = oval(0.5, -14, 6.5, 6.5)
const head = "M4-25A4.2 4.2 0 1 0 3.8-22.3L6-22.8ZM1.6-24.8v.3"
const top_hat = "M-5.5-28h11h-2.5v-8h-6v8Z"
const bowler = "M-5.5-27.5h11h-2a3.5 4 0 0 0-7 0Z"
const shako = "M-3.5-27.5h9l-2-1v-6h-7Z"

pub const piano: List<Shape> = [
  black("M-15-6v-26h-1v-2h32v2h-1v26h-3v-3h-24v3Z"),
  paper("M-16-21h32v6h-32Z"),
  line("M-12-21v3M-8-21v3M-2-21v3M2-21v3M6-21v3M12-21v3"),
  paper("M-5-30h10v7h-10Z"),
]

pub fn drawing(trade: Trade, stance: Stance) -> List<Shape> {
  if trade == :cow { return cow(stance) }
  has_free_hands = trade.habit is :panics | :tags_along or trade == :mayor
  limbs: List<Shape> = [line(legs(stance, 0) + (if has_free_hands { arms(stance) } else { "" }))]
  limbs + costume(trade)
}

fn legs(stance: Stance, x: Int) -> Text {
  (back, front) = match stance {
    :standing => ("l-2 9h-1.5", "l2 9h2")
    :striding => ("l-5 9h2", "l5 8.5l2-1")
    :passing => ("v9h2", "l4 3l-2 4h2")
    :leaping => ("l-4 5l-5-2", "l6 2l3 5l2-1")
    :scrambling => ("l-3 4l1 5h-2", "l4 4l-2 5h2.5")
    :dangling => ("l-3 5l-3 4", "l2 5l-1 6")
  }

  "M{x} -9{back}M{x} -9{front}"
}

table arms(stance: Stance) -> Str {
  :standing or :passing => "M-3-18l-3 8M3-18l3 8"
  :striding             => "M-3-18l-5 6M3-18l5 6"
  :leaping              => "M-3-18l-6-3l-2-7M3-18l6-4l3-6"
  :scrambling           => "M-3-18l-5-5l1-8M3-18l6-5l-1-8"
  :dangling             => "M-3-18l-9 1M3-18l9-2"
}

fn costume(trade: Trade) -> List<Shape> {
  face = paper(head)
  match trade {
    :drum_major => [
      red(coat),
      face,
      black(oval(0, -34, 4.5, 7)),
      line("M3-17l6-1M6-9l7-22"),
      red(oval(13, -32, 2, 2)),
    ]
    :trumpeter => [
      red(coat),
      face,
      black(shako),
      line("M3-17l6-5"),
      paper("M4-22l8-2l4-5l2 8l-6-1.5Z"),
    ]
    :tuba_player => [
      red(paunch),
      face,
      paper("M1-13c8 5 12-2 10-16l6-7l-17-3l4 9c2 9 1 12-2 12Z"),
      black("M0-39q10-4 17 3q-9 1-17-3"),
    ]
    :drummer => [
      red(coat),
      face,
      black(shako),
      paper(oval(8, -14, 7, 7)),
      red(oval(8, -14, 2.5, 2.5)),
    ]
    :piano_mover => [
      paper(paunch),
      black("M-6-13h13q-2 6-6.5 6t-6.5-6"),
      line("M-2-20v7M3-20v7M-5-17l-5 6M6-17l4 6"),
      face,
      black("M-4.5-26q1-6 11-1Z"),
    ]
    :mayor => [
      red(oval(0.5, -13, 8, 7.5)),
      line("M-3-19q4 8 8 0"),
      paper(oval(1.5, -13, 2, 2)),
      face,
      black("M-9-27q9-12 18 0Z"),
      paper("M0-33q-2-8-8-5q4 1 8 5"),
    ]
    :inspector => [
      black(coat),
      face,
      red("M-4-27h11l-3-1l1.5-4h-10Z"),
      paper("M5-21l8 1l-1 10l-8-1Z"),
      line("M7-17h3M6.5-14h3"),
    ]
    :strongwoman => [
      line("M-5-19l-5-5l2-11M5-19l5-5l-2-11M-15-35h30"),
      red("M-6-7l3-6l-4-7h14l-4 7l3 6Z"),
      face,
      black(oval(-3, -28.5, 2.5, 2.2) + oval(-16, -35, 5, 5) + oval(16, -35, 5, 5)),
    ]
    :sleepwalker => [
      paper(gown),
      line("M2-18h11M2-16h10"),
      face,
      paper("M4-27q-6-9-14 2l6-1Z"),
      red(oval(-10, -24, 1.6, 1.6)),
    ]
    :truant => [paper(coat), face, black("M-4-26q3-7 8-1h3v1Z")]
    :baker => [paper(paunch), face, paper("M-3-27.5v-4c-6-6 12-6 6 0v4Z")]
    :banker => [black(paunch), face, black(top_hat)]
    :clerk => [black(coat), face, black(bowler)]
    :dowager => [
      black(gown + oval(-5, -10, 3.5, 3)),
      face,
      black(oval(0, -28.5, 8, 1.3)),
      paper("M1-30q-2-8-9-6q3 4 9 6"),
    ]
    :nun => [black(gown), black("M-8-16l3-11q5-6 10-1l-3 9Z"), face, paper("M-3-20h7l-3 4Z")]
    :nurse => [paper(gown), line("M1-17v4M-1-15h4"), face, paper("M-3-27.5l-1.5-4h9l-1.5 4Z")]
    :poet => [black(coat), paper("M3-20q-8-2-15 1l1 3q6-3 14-1Z"), face, black("M-6-25q0-8 10-3Z")]
    :sailor => [paper(coat), line("M-3.5-17h7M-4-14h8M-4-11h8"), face, paper(oval(0, -29, 5, 1.7))]
    :sweep => [
      line("M-2-12l-6-22m-4 0h8m-7-3l6 6m0-6l-6 6m3-3v-4"),
      black(coat),
      face,
      black("M-4.5-26q1-6 11-1Z"),
    ]
    :cow => []
  }
}

fn cow(stance: Stance) -> List<Shape> {
  [
    line(legs(stance, -10) + legs(stance, 8) + "M-15-21q-5 2-4 11M14-29l-2-4M19-29l2-4"),
    paper("M-15-13q-2-11 6-11h18q6 0 5 9q0 7-6 7h-17q-6 0-6-5"),
    black("M-11-23.5q-2 9 4 8t4-8ZM1-9q-1-8 4-7t3 7Z"),
    red("M12-17h4l1 5h-6Z"),
    paper("M12-27q4-5 8-1l4 6q0 5-5 4q-8-1-7-9M18-25v.3M22-21v.3"),
    black("M12-27l-4 0l4 3Z"),
  ]
}

// The visitor's hand comes down from above, and touches the origin.
pub const pinch: List<Shape> = [
  paper("M12-34q9 4 9 13q-2 5-6 1l-6-9M17-41q10 3 11 12q-2 5-6 1l-7-7"),
  paper(
    "M-9-56q-10 16-9 29q3 14 13 26q5 3 5-3l-8-21q3-9 12-7q7 3 4 14l-7 14q0 6 5 4q13-14 13-27q4-14-4-29Z"
  ),
  line("M-7-9l3 5M-13-24l2-1M12-18l3 1"),
] + sleeve

pub const thumb: List<Shape> = [
  paper("M-9-56q-5 14 0 28l3 22q1 7 7 6q6-1 6-8l0-13h13q6-2 3-7q6-3 1-8q5-4-1-8q3-6-8-12Z"),
  line("M10-28h13M11-36h13M12-44h11M-3-10q3-2 6 0v5q-3 3-6 0Z"),
] + sleeve

const sleeve: List<Shape> = [
  paper("M-12-55h30v-12h-30Z"),
  red(oval(11, -61, 2.2, 2.2)),
  black("M-15-67h36l14-340h-64Z"),
]
