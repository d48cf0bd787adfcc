// A rag doll in some pose, drawn with its feet at the origin.
import browser
import ../camera { Flat }
import ../spectator { Build }
import ./favor
import ./felt { Pen, at }
import ./head { Look, Mood }

const head_radius = 0.26
const trousers = "#4a4363"

// `hands` are measured from between the shoulders, and the favors in `held` go in them in order.
// `stride` swings the legs, from -1 to 1.
pub data Figure {
  build: Build,
  look: Look,
  mood: Mood,
  hands: (Flat, Flat),
  held: List<Int> = [],
  gaze: Flat = Flat {},
  stride: F64 = 0.0,
}

// Where a hand goes when it's hanging, and when it's showing off a favor. `side` is -1 or 1.
pub fn lowered(build: Build, side: F64) -> Flat { at(side * 0.3, build.arm * 0.7) }
pub fn raised(build: Build, side: F64) -> Flat { at(side * 0.58, -build.arm * 0.35) }

pub fn draw(pen: Pen, figure: Figure) {
  build = figure.build
  shoulders = at(0.0, -build.shoulder)
  hip = shoulders.y + build.arm * 0.75
  if build == :seated { draw_chair(pen) }
  draw_legs(pen, figure, hip)
  draw_body(pen, figure.look, shoulders.y, hip)
  felt.placed(pen, shoulders - at(0.0, head_radius), scale: head_radius, () => {
    head.draw(pen, figure.look, figure.mood, figure.gaze)
    if build.is_greedy() { head.draw_top_hat(pen, figure.look.shirt) }
  })

  for i, hand in [figure.hands.0, figure.hands.1] {
    joint = shoulders + at(if i == 0 { -0.16 } else { 0.16 }, 0.06)
    felt.cord(pen, joint, shoulders + hand, 0.145, felt.dark_thread)
    felt.cord(pen, joint, shoulders + hand, 0.11, figure.look.shirt)
    felt.disc(pen, shoulders + hand, 0.085, figure.look.skin)
    if figure.held.get(i) is some(held) { favor.draw(pen, held, shoulders + hand - at(0.0, 0.17)) }
  }
}

fn draw_legs(pen: Pen, figure: Figure, hip: F64) {
  sole = if figure.build == :stilts { -0.95 } else { 0.0 }
  for side in [-1.0, 1.0] {
    swing = side * figure.stride
    foot = at(side * 0.11 + swing * 0.14, sole - 0.05 - max(swing, 0.0) * 0.08)
    if figure.build == :stilts { felt.cord(pen, foot, foot - at(0.0, sole), 0.07, felt.wood) }
    felt.cord(pen, at(side * 0.1, hip), foot, 0.14, trousers)
    felt.oval(pen, foot + at(side * 0.03, 0.02), 0.11, 0.07, felt.ink)
  }
}

fn draw_body(pen: Pen, look: Look, top: F64, hip: F64) {
  felt.polygon(
    pen,
    [at(-0.15, top + 0.03), at(0.15, top + 0.03), at(0.23, hip), at(-0.23, hip)],
    look.shirt,
  )
  felt.stroke(pen, 0.1, look.shirt)
  for row in 1..=3 {
    y = top + (hip - top) * F64(row) * 0.27
    if look.is_striped {
      half = 0.15 + F64(row) * 0.022
      felt.cord(pen, at(-half, y), at(half, y), 0.05, felt.white_thread)
    } else {
      felt.disc(pen, at(0.0, y), 0.032, felt.cream)
    }
  }
}

fn draw_chair(pen: Pen) {
  for side in [-1.0, 1.0] {
    felt.cord(pen, at(side * 0.4, 0.0), at(side * 0.36, -1.05), 0.07, felt.wood)
  }

  felt.box(pen, at(-0.36, -1.05), 0.72, 0.8, felt.cream)
  for stripe in -1..=1 {
    felt.box(pen, at(F64(stripe) * 0.26 - 0.06, -1.05), 0.12, 0.8, felt.teal, radius: 0.0)
  }

  felt.cord(pen, at(-0.44, -0.28), at(0.44, -0.28), 0.08, felt.wood)
}
