// Poses the spectators and the seamstress to suit what's going on.
import browser
import ../camera { Flat, flatten }
import ../parade { Parade }
import ../street { perch_behind }
import ../vector { Vector, up }
import ./favor
import ./felt { Pen, at }
import ./figure { Figure }
import ./float
import ./head { Look, Mood }

// People wave while the float is this near, and lose hope once it has gone further past.
const waving_distance = 6.5

pub fn draw_spectator(pen: Pen, parade: Parade, person: Int, now: F64) {
  feet = flatten(parade.crowd[person].position)
  felt.oval(pen, feet, 0.38, 0.14, felt.shade)
  felt.placed(pen, feet - at(0.0, hop(parade, person, now)), () => {
    figure.draw(pen, pose(parade, person, now))
  })
}

// Someone who has just caught a favor jumps for joy, three times.
fn hop(parade: Parade, person: Int, now: F64) -> F64 {
  catch_news = parade.news.last_where(item => item.outcome == :pleased(person)) else return 0.0
  since = now - catch_news.at
  if since > 1.05 or parade.crowd[person].build == :seated {
    0.0
  } else {
    (since * 9.0).sin().abs() * 0.2
  }
}

fn pose(parade: Parade, person: Int, now: F64) -> Figure {
  spectator = parade.crowd[person]
  build = spectator.build
  held = parade.basket.favors(:caught(person))
  to_float = parade.street.hand_at(now) - spectator.shoulders()
  to_favor = spectator.chase.map(chase => {
    flatten(parade.flights[chase.favor].position_at(now) - spectator.shoulders())
  })

  rhythm = now * 7.0 + F64(person) * 1.7
  hands = [0, 1].map(hand => {
    side = if hand == 0 { -1.0 } else { 1.0 }
    if hand < held.size { return figure.raised(build, side) }
    if to_favor is some(toward) {
      return reaching(toward + at(side * 0.1, 0.0), side, build.arm)
    }

    is_waving = to_float.x.abs() < waving_distance and held.size < build.wants
    if not is_waving or (hand == 0 and build != :child) { return figure.lowered(build, side) }
    at(side * (0.48 + 0.1 * rhythm.sin()), -build.arm * 0.65)
  })

  Figure {
    build,
    look: head.look_of(spectator.name, build, person),
    mood: mood(not held.is_empty(), to_favor is not none, to_float),
    hands: (hands[0], hands[1]),
    held,
    gaze: unit(to_favor else flatten(to_float)),
    stride: if spectator.is_walking() { (rhythm * 2.2).sin() } else { 0.0 },
  }
}

fn mood(is_pleased: Bool, is_chasing: Bool, to_float: Vector) -> Mood {
  if is_chasing { return :eager }
  if is_pleased { return :happy }
  if to_float.x > waving_distance { :glum } else { :hopeful }
}

fn unit(direction: Flat) -> Flat { direction / max(direction.length(), 1.0) }

// The arms stay apart until the favor is close, so that they don't cover the face.
fn reaching(toward: Flat, side: F64, arm: F64) -> Flat {
  if toward.length() <= arm { return toward }
  direction = toward / toward.length() + at(side * 0.7, -0.3)
  direction * (arm / direction.length())
}

const seamstress = Look {
  skin: "#d19a6a",
  hair: :bun,
  hair_color: "#5b3524",
  shirt: felt.gold,
  is_striped: false,
}

// She holds the next favor ready, and her arm follows through for a moment after a throw.
pub fn draw_rider(pen: Pen, parade: Parade, now: F64) {
  feet = parade.street.float_at(now).offset(ahead: -perch_behind) + up(float.spool_top)
  recent = parade.flights.last_where(flight => now - flight.thrown_at < 0.35)
  hand = recent.map(flight => unit(flatten(flight.velocity)) * 0.75)
  felt.placed(pen, flatten(feet), () => {
    draw_seamstress(pen, parade.basket.favors(:in_basket), hand, holds_next: hand is none)
  })
}

// `left` has the favors that are still in her basket.
pub fn draw_seamstress(pen: Pen, left: [Int], throwing_hand: Flat?, holds_next: Bool) {
  in_hand = if holds_next { min(left.size, 1) } else { 0 }
  doll = Figure {
    build: :grown,
    look: seamstress,
    mood: :happy,
    hands: (at(-0.5, 0.25), throwing_hand else at(0.42, 0.05)),
  }

  figure.draw(pen, doll)
  felt.polygon(pen, [at(-0.22, -0.85), at(0.22, -0.85), at(0.45, -0.2), at(-0.45, -0.2)], felt.teal)
  felt.stroke(pen, 0.08, felt.teal)
  felt.patch(pen, at(-0.22, -0.85), 0.44, 0.52, felt.red)
  felt.placed(pen, at(-0.62, -0.55), () => draw_basket(pen, left[in_hand..]))
  if in_hand > 0 { favor.draw(pen, left[0], at(0.42, -1.3)) }
}

fn draw_basket(pen: Pen, favors: [Int]) {
  felt.trace_oval(pen, at(0.0, 0.0), 0.3, 0.45)
  felt.stroke(pen, 0.05, "#94653a")
  for i, number in reverse favors[..min(favors.size, 5)] {
    center = at(F64((i + 1) % 3 - 1) * 0.2 + F64(i / 3) * 0.08, -0.06 - F64(i / 3) * 0.17)
    favor.draw(pen, number, center, radius: 0.16, turn: F64(i))
  }

  felt.polygon(pen, [at(-0.38, 0.04), at(0.38, 0.04), at(0.28, 0.45), at(-0.28, 0.45)], "#d3a05f")
  felt.stroke(pen, 0.06, "#94653a")
  for y in [0.18, 0.32] {
    felt.trace_line(pen, [at(-0.28, y), at(0.3, y)])
    felt.stitch(pen, color: "#94653a")
  }
}
