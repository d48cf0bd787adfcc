// The crowd picture, sewn like a sampler.
import browser
import ../basket { Basket }
import ../camera { Flat }
import ../parade { Parade }
import ../seating { Seat, Seating, step_height }
import ./cast
import ./favor
import ./felt { Pen, at }
import ./figure { Figure }
import ./head

// Draws it to fill a canvas that's this many pixels wide.
pub fn draw(pen: Pen, title: Str, parade: Parade, seating: Seating, pixels: F64) {
  // A test can't read words from a canvas, so the title's are proved.
  claim draw_title.calls.size == 1
  claim before draw_title(_, words, _) {
    words == "{title}: {parade.basket.score()} of {parade.crowd.size} pleased"
  }

  pen.line_cap = :round
  pen.line_join = :round
  size = seating.size
  floor = (seating.steps.last() else 0.0) + step_height
  felt.placed(pen, at(0.0, 0.0), scale: pixels / size.x, () => {
    draw_backdrop(pen, seating, floor)
    for seat in seating.seats { draw_sitter(pen, parade, seat) }
    draw_leftovers(pen, parade.basket, size.x, floor)

    draw_title(pen, "{title}: {parade.basket.score()} of {parade.crowd.size} pleased", size.x)
    felt.trace_box(pen, at(0.0, 0.0), size.x, size.y, 0.0)
    felt.stroke(pen, 0.56, felt.red)
    felt.trace_box(pen, at(0.15, 0.15), size.x - 0.3, size.y - 0.3, 0.05)
    felt.stitch(pen, width: 0.04)
  })
}

fn draw_title(pen: Pen, words: Str, width: F64) {
  felt.placed(pen, at(width / 2.0, 1.1), () => {
    felt.patch(pen, at(-4.2, -0.52), 8.4, 1.04, felt.red)
    pen.scale(0.01, 0.01)
    pen.font = "italic bold 50px 'Iowan Old Style', 'Palatino Linotype', Palatino, Georgia, serif"
    pen.text_align = :center
    pen.text_baseline = :middle
    pen.fill_style = felt.cream
    pen.fill_text(words, 0, 3, max_width: 760)
  })
}

fn draw_backdrop(pen: Pen, seating: Seating, floor: F64) {
  size = seating.size
  felt.box(pen, at(0.0, 0.0), size.x, size.y, "#cfe8ea")
  for row, level in seating.steps {
    color = if row % 2 == 0 { "#f6ead0" } else { "#f9dfd6" }
    felt.box(pen, at(0.0, level), size.x, size.y, color, radius: 0.0)
    felt.box(pen, at(0.0, level - 0.08), size.x, step_height + 0.08, "#c99a62", radius: 0.0)
    felt.trace_line(pen, [
      at(0.0, level + step_height / 2.0),
      at(size.x, level + step_height / 2.0),
    ])
    felt.stitch(pen)
  }

  felt.box(pen, at(0.0, floor), size.x, size.y, "#5c7ba1", radius: 0.0)
  for i in 0..3 {
    felt.bunting(pen, at(size.x * F64(i) / 3.0, 0.3), at(size.x * F64(i + 1) / 3.0, 0.3), 10)
  }
}

// People hold up what they caught, and the others let their arms hang.
fn draw_sitter(pen: Pen, parade: Parade, seat: Seat) {
  claim felt.tag.calls.size == 1
  claim before felt.tag(words: words) { words == parade.crowd[seat.person].name }

  spectator = parade.crowd[seat.person]
  build = spectator.build
  held = parade.basket.favors(:caught(seat.person))
  doll = Figure {
    build,
    look: head.look_of(spectator.name, build, seat.person),
    mood: if held.is_empty() { :glum } else { :happy },
    hands: (
      if held.size >= 1 { figure.raised(build, -1.0) } else { figure.lowered(build, -1.0) },
      if held.size >= 2 { figure.raised(build, 1.0) } else { figure.lowered(build, 1.0) },
    ),
    held,
  }

  felt.placed(pen, seat.feet, () => figure.draw(pen, doll))
  ground = if doll.held.is_empty() { "#d8c3a2" } else { felt.cream }
  felt.tag(pen, spectator.name, seat.feet + at(0.0, 0.25), 0.19, ground: ground)
}

fn draw_leftovers(pen: Pen, basket: Basket, width: F64, floor: F64) {
  claim felt.tag.calls.size == 2
  claim before felt.tag(words: words) {
    if felt.tag.calls.size == 0 {
      words == "In the basket: {basket.tally().in_basket}"
    } else {
      words == "Dropped: {basket.tally().dropped}"
    }
  }

  left = basket.favors(:in_basket)
  felt.placed(pen, at(1.6, floor + 1.9), scale: 0.9, () => {
    cast.draw_seamstress(pen, left, none, holds_next: false)
  })

  draw_row(pen, "In the basket", left, at(3.7, floor + 0.6), width)
  draw_row(pen, "Dropped", basket.favors(:dropped), at(3.7, floor + 1.45), width)
}

fn draw_row(pen: Pen, label: Str, favors: [Int], start: Flat, width: F64) {
  felt.tag(pen, "{label}: {favors.size}", start, 0.22)
  first = start + at(1.6, 0.0)
  gap = min(0.58, (width - first.x - 0.4) / F64(max(favors.size, 1)))
  for i, number in favors {
    favor.draw(pen, number, first + at(F64(i) * gap, 0.0), radius: 0.21)
  }
}
