// A rag doll's head, drawn at the origin with a radius of 1.
import browser
import math { pi }
import random
import ../camera { Flat }
import ../spectator { Build }
import ./felt { Pen, at }

const skins: List<Text> = ["#f9d5b8", "#eeb98f", "#d19a6a", "#a86f47", "#875434"]
const hair_colors: List<Text> = ["#33232b", "#5b3524", "#b4532a", "#dca63f", "#33232b"]

const clothes: List<Text> = [
  "#d6455d", "#23988d", "#ee9a2e", "#7c6bc4", "#3d7cc9", "#e2709f", "#5a9e4b",
]

pub type Hair = crop | bob | bun | curls | pigtails
pub type Mood = hopeful | eager | happy | glum

pub data Look { skin: Text, hair: Hair, hair_color: Text, shirt: Text, is_striped: Bool }

// A person always has the same look, so they can be recognized in the crowd picture. Colors go by
// their number on the street, so that neighbors never match.
pub fn look_of(name: Str, build: Build, person: Int) -> Look {
  var seed = 0
  for byte in name.bytes { seed = (seed * 31 + byte) % 1_000_003 }
  var rng = random.new(seed)
  Look {
    skin: skins[(person + person / skins.size) * 2 % skins.size],
    hair: Hair.all[rng.below(if build == :child { 5 } else { 4 })],
    hair_color: if build == :seated { "#c9c6d0" } else { hair_colors[rng.below(hair_colors.size)] },
    shirt: clothes[person * 3 % clothes.size],
    is_striped: rng.chance(0.4),
  }
}

// `gaze` is the way that the face is turned, and has a length of at most 1.
pub fn draw(pen: Pen, look: Look, mood: Mood, gaze: Flat) {
  draw_back_hair(pen, look)
  felt.disc(pen, at(0.0, 0.0), 1.0, look.skin)

  pen.begin_path()
  pen.arc(0, 0, 1.06, pi, 0)
  pen.quadratic_curve_to(0.6, -0.25, 0.3, -0.6)
  pen.quadratic_curve_to(-0.3, -0.25, -1.06, 0)
  felt.fill(pen, look.hair_color)

  felt.placed(pen, at(gaze.x * 0.2, gaze.y * 0.12), () => draw_face(pen, mood))
}

fn draw_back_hair(pen: Pen, look: Look) {
  color = look.hair_color
  match look.hair {
    :crop => return
    :bob => felt.box(pen, at(-1.2, -1.1), 2.4, 2.05, color, radius: 0.85)
    :bun => felt.disc(pen, at(0.0, -1.2), 0.52, color)
    :pigtails => for side in [-1.0, 1.0] { felt.disc(pen, at(side * 1.2, -0.3), 0.45, color) }
    :curls => for i in 0..7 {
      angle = pi * (0.95 + F64(i) * 0.183)
      felt.disc(pen, at(angle.cos(), angle.sin()) * 0.95, 0.42, color)
    }
  }
}

fn draw_face(pen: Pen, mood: Mood) {
  for side in [-1.0, 1.0] {
    felt.disc(pen, at(side * 0.58, 0.38), 0.19, "rgb(235 80 100 / 0.35)")
    if mood == :happy {
      draw_curve(pen, at(side * 0.36, 0.1), 0.15, -0.3)
    } else {
      felt.disc(pen, at(side * 0.35, 0.05), 0.125, felt.ink)
    }
  }

  match mood {
    :hopeful => draw_curve(pen, at(0.0, 0.48), 0.18, 0.16)
    :glum => draw_curve(pen, at(0.0, 0.64), 0.22, -0.3)
    :eager => felt.oval(pen, at(0.0, 0.55), 0.17, 0.22, "#7a2638")
    :happy => {
      pen.begin_path()
      pen.arc(0, 0.4, 0.34, 0, pi)
      felt.fill(pen, "#7a2638")
    }
  }
}

fn draw_curve(pen: Pen, center: Flat, half_width: F64, sag: F64) {
  pen.begin_path()
  pen.move_to(center.x - half_width, center.y)
  pen.quadratic_curve_to(center.x, center.y + sag, center.x + half_width, center.y)
  felt.stroke(pen, 0.11, felt.ink)
}

// Those who'll grab two favors wear this, so that the player can tell them at a glance.
pub fn draw_top_hat(pen: Pen, band: Str) {
  felt.box(pen, at(-0.72, -2.15), 1.44, 1.5, felt.ink, radius: 0.15)
  felt.box(pen, at(-0.72, -1.2), 1.44, 0.35, band, radius: 0.0)
  felt.cord(pen, at(-1.15, -0.75), at(1.15, -0.75), 0.26, felt.ink)
}
