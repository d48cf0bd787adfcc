// The quilt that the town stands on, and the denim street that's sewn across it.
import browser
import ../camera { Camera, Flat, flatten, tilt }
import ../street { Pose, Street, bump_length, half_width }
import ./felt { Pen, at }

const square = 3.6
const sidewalk_edge = 6.1
const lead_in = 40.0
const greens: List<Text> = ["#9dc183", "#8bb677", "#b2cd8c", "#7fae7c", "#c3d392"]

pub fn draw(pen: Pen, camera: Camera, street: Street, now: F64) {
  draw_quilt(pen, camera)

  // The street is always drawn from the same point, or its stitches would crawl.
  length = lead_in + street.speed * now + 2.0 * max(camera.size.x, camera.size.y)
  middle = List.filled_by(length.to_int_clamped(0), i => street.pose_at(F64(i) - lead_in))
  draw_band(pen, middle, sidewalk_edge, "#eddfc2", felt.dark_thread)
  draw_band(pen, middle, half_width + 0.2, "#d3bf9b", "transparent")
  draw_band(pen, middle, half_width, "#5c7ba1", "#f0c05a")
  felt.trace_line(pen, edge(middle, 0.0))
  felt.stitch(pen, color: "rgb(255 255 255 / 0.25)", width: 0.1)

  for top in street.bumps { draw_bump(pen, street, top) }
  draw_finish(pen, street)
}

fn draw_quilt(pen: Pen, camera: Camera) {
  height = square * tilt
  first_column = (camera.corner.x / square).floor().to_int_clamped()
  first_row = (camera.corner.y / height).floor().to_int_clamped()
  for row in first_row..=first_row + (camera.size.y / height).ceil().to_int_clamped() {
    for column in first_column..=first_column + (camera.size.x / square).ceil().to_int_clamped() {
      corner = at(F64(column) * square, F64(row) * height)
      fabric = (column * 2 + row * row + row * 3).floor_mod(greens.size)
      felt.box(pen, corner, square + 0.03, height + 0.03, greens[fabric], radius: 0.0)
      felt.trace_box(pen, corner + 0.14, square - 0.28, height - 0.28, 0.05)
      felt.stitch(pen, color: "rgb(255 255 240 / 0.45)")
    }
  }
}

// The points that run beside the middle of the street, this far to its right.
fn edge(middle: [Pose], right: F64) -> List<Flat> {
  middle.map(pose => flatten(pose.offset(right: right)))
}

fn draw_band(pen: Pen, middle: [Pose], reach: F64, color: Str, thread: Str) {
  felt.polygon(pen, edge(middle, -reach) + edge(middle, reach).reversed(), color)
  for side in [-1.0, 1.0] {
    felt.trace_line(pen, edge(middle, side * (reach - 0.25)))
    felt.stitch(pen, color: thread, width: 0.05)
  }
}

// Draws on the ground at this distance along the street, with x ahead and y to the right.
fn across(pen: Pen, street: Street, distance: F64, draw: fn()) {
  pose = street.pose_at(distance)
  felt.placed(pen, flatten(pose.position), () => {
    pen.scale(1, tilt)
    pen.rotate(pose.heading)
    draw()
  })
}

// A bump is a padded roll, light on its way up and dark on its way down.
fn draw_bump(pen: Pen, street: Street, top: F64) {
  across(pen, street, top, () => {
    (half, reach) = (bump_length * 0.4, half_width - 0.45)
    shading = pen.create_linear_gradient(-half, 0, half, 0)
    shading.add_color_stop(0, "#6887ac")
    shading.add_color_stop(0.4, "#a3bbd6")
    shading.add_color_stop(1, "#435e82")
    felt.trace_box(pen, at(-half, -reach), 2.0 * half, 2.0 * reach, 0.6)
    pen.fill_style = shading
    pen.fill()
    felt.stitch(pen)

    zigzag = List.filled_by(15, i => at(F64(i % 2) * 0.3 - 0.2, F64(i - 7) * 0.33))
    felt.trace_line(pen, zigzag)
    felt.stroke(pen, 0.11, felt.gold)
  })
}

// The street ends at a tape measure.
fn draw_finish(pen: Pen, street: Street) {
  across(pen, street, street.length(), () => {
    felt.box(pen, at(-0.35, -half_width), 0.7, 2.0 * half_width, "#f6d365")
    for mark in -14..=14 {
      y = F64(mark) * 0.2
      felt.cord(pen, at(-0.33, y), at(if mark % 5 == 0 { 0.1 } else { -0.12 }, y), 0.04, felt.ink)
    }
  })
}
