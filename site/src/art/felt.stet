// Shapes cut from felt and sewn on, of which every drawing is made. Sizes are in meters.
import browser
import math { tau }
import ../camera { Flat }

pub type Pen = CanvasRenderingContext2D

pub const ink = "#3b2b3a"
pub const cream = "#fff8ea"
pub const red = "#d6455d"
pub const gold = "#f2b33d"
pub const teal = "#23988d"
pub const wood = "#b9844f"
pub const white_thread = "rgb(255 250 238 / 0.8)"
pub const dark_thread = "rgb(59 43 58 / 0.3)"
pub const shade = "rgb(40 28 50 / 0.2)"

pub fn at(x: F64, y: F64) -> Flat { Flat { x, y } }

// Draws with the origin moved, and then puts the pen back as it was.
pub fn placed(pen: Pen, origin: Flat, draw: fn(), scale: F64 = 1.0, turn: F64 = 0.0) {
  pen.save()
  pen.translate(origin.x, origin.y)
  pen.rotate(turn)
  pen.scale(scale, scale)
  draw()
  pen.restore()
}

pub fn fill(pen: Pen, color: Str) {
  pen.fill_style = color
  pen.fill()
}

pub fn stroke(pen: Pen, width: F64, color: Str) {
  pen.line_width = width
  pen.stroke_style = color
  pen.stroke()
}

// Sews a running stitch along the current path.
pub fn stitch(pen: Pen, color: Str = white_thread, width: F64 = 0.03) {
  pen.set_line_dash([width * 3.5, width * 3.5])
  stroke(pen, width, color)
  pen.set_line_dash(List<F64>())
}

pub fn trace_oval(pen: Pen, center: Flat, radius_x: F64, radius_y: F64) {
  pen.begin_path()
  pen.ellipse(center.x, center.y, radius_x, radius_y, 0, 0, tau)
}

pub fn trace_line(pen: Pen, points: [Flat]) {
  pen.begin_path()
  for point in points { pen.line_to(point.x, point.y) }
}

pub fn trace_box(pen: Pen, corner: Flat, width: F64, height: F64, radius: F64) {
  pen.begin_path()
  pen.round_rect(corner.x, corner.y, width, height, radius)
}

pub fn oval(pen: Pen, center: Flat, radius_x: F64, radius_y: F64, color: Str) {
  trace_oval(pen, center, radius_x, radius_y)
  fill(pen, color)
}

pub fn disc(pen: Pen, center: Flat, radius: F64, color: Str) {
  oval(pen, center, radius, radius, color)
}

pub fn box(pen: Pen, corner: Flat, width: F64, height: F64, color: Str, radius: F64 = 0.06) {
  trace_box(pen, corner, width, height, radius)
  fill(pen, color)
}

// A box that's stitched just inside its edge.
pub fn patch(pen: Pen, corner: Flat, width: F64, height: F64, color: Str) {
  box(pen, corner, width, height, color, radius: 0.1)
  trace_box(pen, corner + 0.12, width - 0.24, height - 0.24, 0.05)
  stitch(pen)
}

pub fn polygon(pen: Pen, points: [Flat], color: Str) {
  trace_line(pen, points)
  pen.close_path()
  fill(pen, color)
}

pub fn cord(pen: Pen, from: Flat, to: Flat, width: F64, color: Str) {
  trace_line(pen, [from, to])
  stroke(pen, width, color)
}

pub fn button(pen: Pen, center: Flat, radius: F64, color: Str) {
  disc(pen, center, radius, color)
  trace_oval(pen, center, radius * 0.72, radius * 0.72)
  stroke(pen, radius * 0.1, dark_thread)
  hole = radius * 0.22
  cord(pen, center - hole, center + hole, radius * 0.16, cream)
  cord(pen, center + at(hole, -hole), center + at(-hole, hole), radius * 0.16, cream)
}

// A string of pennants that sags between two points.
pub fn bunting(pen: Pen, from: Flat, to: Flat, flags: Int) {
  colors: List<Text> = [red, gold, teal, cream, "#7c6bc4"]
  points = List.filled_by(flags + 1, i => {
    part = F64(i) / F64(flags)
    from + (to - from) * part + at(0.0, 1.8 * part * (1.0 - part))
  })

  for i in 0..flags {
    tip = (points[i] + points[i + 1]) / 2.0 + at(0.0, 0.42)
    polygon(pen, [points[i], points[i + 1], tip], colors[i % colors.size])
  }

  trace_line(pen, points)
  stroke(pen, 0.035, cream)
}

// Browsers draw very small fonts badly, so a tag is made at this size and then scaled down.
const tag_letters = 20.0

// The width and height of a tag whose letters are `size` high. It leaves the pen in the tag's font.
pub fn measure_tag(pen: Pen, words: Str, size: F64) -> Flat {
  pen.font = "bold {tag_letters}px system-ui, sans-serif"
  at(pen.measure_text(words).width + 18.0, 30.0) * (size / tag_letters)
}

// Words on a rounded tag, centered on a point. `size` is the height of the letters.
pub fn tag(pen: Pen, words: Str, center: Flat, size: F64, color: Str = ink, ground: Str = cream) {
  placed(pen, center, scale: size / tag_letters, () => {
    whole = measure_tag(pen, words, tag_letters)
    box(pen, -whole / 2.0, whole.x, whole.y, ground, radius: whole.y / 2.0)
    pen.text_align = :center
    pen.text_baseline = :middle
    pen.fill_style = color
    pen.fill_text(words, 0, 1)
  })
}
