// The float: a skirted wagon with a giant pincushion in front, and a spool to stand on behind.
import browser
import math { pi, tau }
import ../camera { flatten, tilt }
import ../street { Pose, perch_behind }
import ../vector { up }
import ./felt { Pen, at }

const half_length = 1.9
const half_beam = 1.0
const deck_height = 0.62
pub const spool_top = 1.12

// `distance` is how far it has rolled, which turns the wheels.
pub fn draw(pen: Pen, pose: Pose, distance: F64) {
  draw_layer(pen, pose, -pose.position.z, 1.1, felt.shade)
  for layer in 0..6 {
    draw_layer(
      pen,
      pose,
      0.2 + F64(layer) * 0.07,
      1.0,
      if layer < 2 { felt.cream } else { felt.teal },
    )
  }

  draw_layer(pen, pose, deck_height, 1.0, "#f7c9cf")
  draw_trim(pen, pose)
  for ahead in [-1.15, 1.15] {
    hub = flatten(pose.offset(ahead: ahead, right: half_beam + 0.06) + up(0.26))
    felt.placed(
      pen,
      hub,
      () => felt.button(pen, at(0.0, 0.0), 0.33, felt.gold),
      turn: distance / 0.33,
    )
  }

  felt.placed(pen, flatten(pose.offset(ahead: 0.95) + up(deck_height)), () => draw_pincushion(pen))
  felt.placed(
    pen,
    flatten(pose.offset(ahead: -perch_behind) + up(deck_height)),
    () => draw_spool(pen),
  )
}

// The wagon is built up from its outline, drawn at one height after another.
fn draw_layer(pen: Pen, pose: Pose, height: F64, scale: F64, color: Str) {
  felt.placed(pen, flatten(pose.position + up(height)), scale: scale, () => {
    pen.scale(1, tilt)
    pen.rotate(pose.heading)
    felt.box(
      pen,
      at(-half_length, -half_beam),
      2.0 * half_length,
      2.0 * half_beam,
      color,
      radius: 0.45,
    )
  })
}

// A row of pompoms round the edge of the deck.
fn draw_trim(pen: Pen, pose: Pose) {
  for side in [-1.0, 1.0] {
    for i in -5..=5 {
      point = pose.offset(ahead: F64(i) * 0.31, right: side * (half_beam - 0.04))
      color = if i % 2 == 0 { felt.cream } else { felt.red }
      felt.disc(pen, flatten(point + up(deck_height)), 0.1, color)
    }

    for i in -2..=2 {
      point = pose.offset(ahead: side * (half_length - 0.03 * F64(i * i)), right: F64(i) * 0.35)
      color = if i % 2 == 0 { felt.cream } else { felt.red }
      felt.disc(pen, flatten(point + up(deck_height)), 0.1, color)
    }
  }
}

fn draw_pincushion(pen: Pen) {
  center = at(0.0, -0.32)
  felt.oval(pen, at(0.0, 0.08), 0.7, 0.26, felt.shade)
  pins: List<Text> = [felt.gold, felt.cream, felt.teal, "#7c6bc4", felt.gold]
  for i, color in pins {
    angle = pi + (F64(i) + 1.0) * tau / 12.0
    head = center + at(angle.cos(), angle.sin()) * 0.95
    felt.cord(pen, center, head, 0.035, "#e9edf2")
    felt.disc(pen, head, 0.085, color)
  }

  felt.oval(pen, center, 0.68, 0.52, felt.red)
  for width in [0.2, 0.48] {
    felt.trace_oval(pen, center, width, 0.49)
    felt.stitch(pen)
  }

  leaves = List.filled_by(10, i => {
    (angle, radius) = (F64(i) * tau / 10.0, if i % 2 == 0 { 0.36 } else { 0.13 })
    at(angle.cos() * radius, angle.sin() * radius * 0.5 - 0.72)
  })

  felt.polygon(pen, leaves, "#4f9a58")
}

fn draw_spool(pen: Pen) {
  height = spool_top - deck_height
  felt.oval(pen, at(0.0, 0.04), 0.62, 0.36, "#94653a")
  felt.oval(pen, at(0.0, -0.03), 0.62, 0.36, felt.wood)
  for turn in 0..6 {
    color = if turn % 2 == 0 { "#7c6bc4" } else { "#9486d6" }
    felt.oval(pen, at(0.0, -0.07 - F64(turn) * 0.065), 0.48, 0.27, color)
  }

  felt.oval(pen, at(0.0, 0.07 - height), 0.62, 0.3, "#94653a")
  felt.oval(pen, at(0.0, -height), 0.62, 0.3, "#dcb07a")
}
