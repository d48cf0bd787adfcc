// What's drawn over the street while a throw is being set.
import browser
import ../camera { Flat, flatten, tilt }
import ../flight { Flight, Throw }
import ../names
import ../parade { Parade }
import ../spectator { Spectator }
import ../throws
import ./felt { Pen, at }

// `thread` is how much of the flight to give away, from 0 to 1.
pub data Guide { plan: Throw, thread: F64 }

const stitches = 26

// The marks that lie on the street, under everyone's feet.
pub fn draw_below(pen: Pen, guide: Guide, parade: Parade) {
  for spectator in parade.crowd {
    chase = spectator.chase else continue
    felt.trace_line(pen, [flatten(spectator.position), flatten(chase.spot)])
    felt.stitch(pen, color: felt.ink, width: 0.04)
    felt.oval(pen, flatten(chase.spot), 0.14, 0.14 * tilt, felt.ink)
  }

  flight = Flight(parade.street, parade.now(), guide.plan)
  end = flight.position_at(time_along(flight, guide.thread))
  felt.cord(pen, flatten(throws.under_hand(parade)), flatten(end.on_ground()), 0.07, felt.shade)
}

// `scale` is in pixels a meter, and keeps the names large enough to read on a phone.
pub fn draw_above(pen: Pen, guide: Guide, parade: Parade, scale: F64) {
  for person, spectator in parade.crowd {
    if parade.basket.has_free_hand(person) { draw_reach(pen, spectator) }
  }

  draw_names(pen, parade.crowd, names.letter_size(scale))

  flight = Flight(parade.street, parade.now(), guide.plan)
  pin = flatten(throws.pin_of(parade, guide.plan))
  draw_drift(pen, pin, flatten(flight.landing()), guide.thread)
  draw_thread(pen, flight, guide.thread)
  draw_pin(pen, pin)
}

fn time_along(flight: Flight, part: F64) -> F64 {
  flight.thrown_at + (flight.lands_at() - flight.thrown_at) * part
}

fn draw_reach(pen: Pen, spectator: Spectator) {
  arm = spectator.build.arm
  felt.trace_oval(pen, flatten(spectator.shoulders()), arm, arm)
  felt.stroke(pen, 0.06, "rgb(255 250 238 / 0.45)")
  felt.stitch(pen, color: "rgb(59 43 58 / 0.65)", width: 0.022)
}

fn draw_names(pen: Pen, crowd: [Spectator], size: F64) {
  labels = crowd.map(it => if it.chase is none { it.name } else { "{it.name}: mine!" })

  // A margin keeps neighbors' tags from looking like one.
  tags = names.arrange(crowd, labels.map(label => felt.measure_tag(pen, label, size) + size * 0.25))
  for person, spectator in crowd {
    ground = if spectator.chase is none { felt.cream } else { felt.gold }
    felt.tag(pen, labels[person], tags[person].center, size, ground: ground)
  }
}

// A thread that stops short fades out, so that its end isn't taken for the landing.
fn fade(pen: Pen, part: F64, thread: F64) {
  pen.global_alpha = if thread >= 1.0 { 1.0 } else { ((thread - part) / 0.15).clamp(0.0, 1.0) }
}

fn draw_thread(pen: Pen, flight: Flight, thread: F64) {
  for i in 0..stitches {
    part = F64(i) / F64(stitches)
    from = flatten(flight.position_at(time_along(flight, part)))
    to = flatten(flight.position_at(time_along(flight, part + 0.55 / F64(stitches))))
    fade(pen, part, thread)
    felt.cord(pen, from, to, 0.13, felt.cream)
    felt.stroke(pen, 0.07, felt.red)
  }

  pen.global_alpha = 1
}

// Beads lead from the pin toward where the float's motion will carry the favor.
fn draw_drift(pen: Pen, pin: Flat, landing: Flat, thread: F64) {
  beads = ((landing - pin).length() / 0.25).to_int_clamped(1, 100)
  for i in 1..beads {
    part = F64(i) / F64(beads)
    fade(pen, part, thread)
    felt.disc(pen, pin + (landing - pin) * part, 0.07, felt.gold)
    felt.stroke(pen, 0.025, felt.ink)
  }

  pen.global_alpha = 1
  if thread >= 1.0 {
    felt.trace_oval(pen, landing, 0.34, 0.34 * tilt)
    felt.stroke(pen, 0.14, felt.cream)
    felt.stroke(pen, 0.07, felt.red)
  }
}

fn draw_pin(pen: Pen, point: Flat) {
  head = point - at(0.0, 0.75)
  felt.oval(pen, point, 0.16, 0.16 * tilt, felt.dark_thread)
  felt.cord(pen, point, head, 0.08, felt.ink)
  felt.stroke(pen, 0.035, "#e9edf2")
  felt.disc(pen, head, 0.19, "#1f6fe0")
  felt.stroke(pen, 0.05, felt.cream)
}
