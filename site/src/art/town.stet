// The houses, trees and flowers along a street. They're only there to be looked at.
import browser
import math { tau }
import random
import ../camera { Flat, flatten }
import ../street { Street }
import ../vector { Vector, up }
import ./felt { Pen, at }

const walls: List<Text> = ["#f0a58f", "#f6d68a", "#9fcfd0", "#e7a9c3", "#c3b4e4", "#fbeed5"]
const roofs: List<Text> = ["#b24a55", "#4d6f94", "#7a5a8c", "#3f8379", "#c9773f"]
const leaves: List<Text> = ["#4f9a68", "#3f8a70", "#69a85c", "#e99db0"]
const petals: List<Text> = [felt.cream, felt.red, felt.gold, "#a48ee0"]

// `style` is a random number that picks a prop's colors and details.
pub type Kind = house(style: Int) | tree(style: Int) | flowers(style: Int) | pole(next: Vector)
pub data Prop { position: Vector, kind: Kind }

// How far toward the viewer it comes. Bunting has to be drawn after the houses at both of its ends.
pub fn Prop.depth(self) -> F64 {
  if @kind is :pole(next) { max(@position.y, next.y) } else { @position.y }
}

// How far from its position its drawing can extend.
pub fn Prop.extent(self) -> F64 {
  match @kind {
    :flowers(_) => 1.0
    :house(_) | :tree(_) => 4.4
    :pole(_) => 8.0
  }
}

// Nothing tall stands close on the viewer's side, where it would hide the crowd.
pub fn lay_out(street: Street, seed: Int) -> List<Prop> {
  var rng = random.new(seed), props = List<Prop>()
  for side in [-7.0, -14.5, 14.5] {
    for position in row(street, side, 3.9) {
      style = rng.below(1000)
      props.push(Prop {
        position,
        kind: if rng.chance(0.7) { :house(style) } else { :tree(style) },
      })
    }
  }

  for side in [7.2, 8.6] {
    for position in row(street, side, 1.9) {
      nudge = Vector { x: rng.float(), y: rng.float() * 0.5 }
      if rng.chance(0.6) {
        props.push(Prop { position: position + nudge, kind: :flowers(rng.below(1000)) })
      }
    }
  }

  poles = row(street, -6.2, 5.85)
  for i in 1..poles.size {
    props.push(Prop { position: poles[i - 1], kind: :pole(poles[i]) })
  }

  props
}

// Places beside the street that are `gap` apart across the picture, even on the inside of a bend.
fn row(street: Street, side: F64, gap: F64) -> List<Vector> {
  var places = List<Vector>(), along = -30.0
  while along < street.length() + 45.0 {
    place = street.pose_at(along).offset(right: side)
    if places.last().map(last => place.x - last.x >= gap) else true { places.push(place) }
    along += 0.1
  }

  places
}

pub fn draw(pen: Pen, prop: Prop) {
  felt.placed(pen, flatten(prop.position), () => match prop.kind {
    :house(style) => draw_house(pen, style)
    :tree(style) => draw_tree(pen, style)
    :flowers(style) => draw_flowers(pen, style)
    :pole(next) => draw_pole(pen, flatten(next - prop.position + up(pole_height)))
  })
}

fn draw_house(pen: Pen, style: Int) {
  (height, roof) = (2.3 + F64(style % 4) * 0.22, roofs[style % roofs.size])
  felt.box(pen, at(-1.65, -0.2), 3.5, 0.36, felt.shade, radius: 0.18)
  felt.patch(pen, at(-1.7, -height), 3.4, height, walls[style / 7 % walls.size])
  felt.box(pen, at(0.75, -height - 1.3), 0.4, 1.0, "#a8675a")
  draw_roof(pen, -height + 0.1, if style % 3 == 0 { 1.1 } else { 0.0 }, roof)

  door = if style % 2 == 0 { -0.85 } else { 0.85 }
  felt.disc(pen, at(door, -1.15), 0.4, roof)
  felt.box(pen, at(door - 0.4, -1.15), 0.8, 1.15, roof, radius: 0.0)
  felt.disc(pen, at(door + 0.22, -0.7), 0.06, felt.gold)
  draw_window(pen, at(-door * 0.75, -1.35), petals[style % petals.size])
}

// `ridge` is half the length of the roof's top, which is nothing for a gable.
fn draw_roof(pen: Pen, eaves: F64, ridge: F64, color: Str) {
  top = eaves - 1.35
  felt.polygon(pen, [at(-1.95, eaves), at(-ridge, top), at(ridge, top), at(1.95, eaves)], color)
  for i in -4..=4 { felt.disc(pen, at(F64(i) * 0.435, eaves), 0.218, color) }
  felt.trace_line(pen, [
    at(-1.6, eaves - 0.05),
    at(-ridge * 0.93, top + 0.18),
    at(ridge * 0.93, top + 0.18),
    at(1.6, eaves - 0.05),
  ])
  felt.stitch(pen)
  felt.button(pen, at(0.0, eaves - 0.48), 0.25, felt.gold)
}

fn draw_window(pen: Pen, center: Flat, flower: Str) {
  felt.box(pen, center - 0.5, 1.0, 0.95, felt.cream)
  for corner in [at(-0.41, -0.41), at(0.04, -0.41), at(-0.41, 0.02), at(0.04, 0.02)] {
    felt.box(pen, center + corner, 0.37, 0.35, "#7fa8c9", radius: 0.03)
  }

  for i in -2..=2 { felt.disc(pen, center + at(F64(i) * 0.2, 0.42), 0.1, flower) }
  felt.box(pen, center + at(-0.56, 0.45), 1.12, 0.2, felt.wood)
}

fn draw_tree(pen: Pen, style: Int) {
  crown = at(0.0, -2.1 - F64(style % 3) * 0.2)
  felt.oval(pen, at(0.05, 0.0), 0.9, 0.28, felt.shade)
  felt.cord(pen, at(0.0, -0.1), crown, 0.28, "#8a5f3f")
  felt.disc(pen, crown, 1.2, leaves[style % leaves.size])
  felt.trace_oval(pen, crown, 1.05, 1.05)
  felt.stitch(pen)
  for i in 0..5 {
    angle = F64(i) * tau / 5.0 + F64(style)
    fruit = crown + at(angle.cos(), angle.sin()) * (0.45 + F64(i % 2) * 0.25)
    felt.button(pen, fruit, 0.15, petals[(style + 1) % petals.size])
  }
}

fn draw_flowers(pen: Pen, style: Int) {
  for i in 0..=style % 3 {
    head = at(F64(i) * 0.36 - 0.3, -0.4 - F64((i + style) % 2) * 0.18)
    felt.cord(pen, at(F64(i) * 0.2 - 0.15, 0.0), head, 0.045, "#3f7d55")
    for petal in 0..5 {
      angle = F64(petal) * tau / 5.0
      felt.disc(pen, head + at(angle.cos(), angle.sin()) * 0.11, 0.08, petals[style % petals.size])
    }

    felt.disc(pen, head, 0.06, "#8a5f3f")
  }
}

const pole_height = 3.0

// Each pole is a giant pin, with bunting strung to the top of the next.
fn draw_pole(pen: Pen, next_top: Flat) {
  top = at(0.0, -pole_height)
  felt.cord(pen, at(0.0, 0.0), top, 0.07, "#8d93a3")
  felt.bunting(pen, top, next_top, 12)
  felt.disc(pen, top, 0.15, felt.red)
}
