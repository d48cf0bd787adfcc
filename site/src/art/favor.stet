// A favor: a small stuffed shape with a white edge, which keeps it clear of whatever is behind it.
import browser
import math { tau }
import ../camera { Flat }
import ../favors { Shape }
import ./felt { Pen, at }

pub fn draw(pen: Pen, favor: Int, center: Flat, radius: F64 = 0.25, turn: F64 = 0.0) {
  shape = favors.shape(favor)
  felt.placed(pen, center, scale: radius, turn: turn, () => {
    trace(pen, shape)
    felt.stroke(pen, 0.42, felt.dark_thread)
    felt.stroke(pen, 0.28, felt.cream)
    felt.fill(pen, favors.cloth(favor).color)
    match shape {
      :fish => felt.disc(pen, at(0.55, -0.12), 0.13, felt.ink)
      :bird => felt.disc(pen, at(0.5, -0.42), 0.12, felt.ink)
      :daisy => felt.disc(pen, at(0.0, 0.0), 0.32, felt.cream)
      :mitten => felt.box(pen, at(-0.5, 0.55), 1.0, 0.22, felt.cream)
      :heart | :star => felt.disc(pen, at(-0.2, -0.15), 0.13, felt.white_thread)
    }
  })
}

// Each outline fits roughly in a circle of radius 1.
fn trace(pen: Pen, shape: Shape) {
  pen.begin_path()
  match shape {
    :heart => {
      pen.move_to(0, 0.95)
      pen.bezier_curve_to(-1.7, -0.2, -0.6, -1.4, 0, -0.45)
      pen.bezier_curve_to(0.6, -1.4, 1.7, -0.2, 0, 0.95)
    }
    :star => felt.trace_line(pen, rosette(10, i => if i % 2 == 0 { 1.1 } else { 0.52 }))
    :daisy =>
      felt.trace_line(pen, rosette(48, i => 0.62 + 0.38 * (F64(i) * tau / 16.0).sin().abs()))
    :fish => {
      pen.move_to(1.1, 0)
      pen.quadratic_curve_to(0.35, -1.15, -0.55, -0.15)
      pen.line_to(-1.05, -0.55)
      pen.line_to(-1.05, 0.55)
      pen.line_to(-0.55, 0.15)
      pen.quadratic_curve_to(0.35, 1.15, 1.1, 0)
    }
    :bird => {
      pen.move_to(1.2, -0.35)
      pen.line_to(0.85, -0.55)
      pen.bezier_curve_to(0.7, -1.05, 0, -0.95, -0.05, -0.2)
      pen.line_to(-1.1, -0.5)
      pen.bezier_curve_to(-0.9, 1.05, 1, 1, 0.87, -0.18)
    }
    :mitten => {
      pen.move_to(-0.5, 1)
      pen.bezier_curve_to(-1.15, -1.5, 0.65, -1.45, 0.45, -0.1)
      pen.bezier_curve_to(1, -0.65, 1.25, 0.1, 0.5, 0.55)
      pen.line_to(0.5, 1)
    }
  }

  pen.close_path()
}

// Points spread evenly round the origin from the top, each at its own distance.
fn rosette(count: Size, radius: fn(Int) -> F64) -> List<Flat> {
  List.filled_by(count, i => {
    angle = F64(i) * tau / F64(count)
    at(angle.sin(), -angle.cos()) * radius(i)
  })
}
