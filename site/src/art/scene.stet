// The whole street, drawn from back to front.
import browser
import ../camera { Camera, flatten }
import ../parade { Parade }
import ./cast
import ./cheers
import ./favor
import ./felt { Pen, at }
import ./float
import ./ground
import ./guide { Guide }
import ./town { Prop }

// Something that stands up from the ground, and so may hide what's behind it.
type Standing = prop(Int) | spectator(Int) | float

// `now` may be a little past the parade's last tick, which keeps the motion smooth on any screen.
pub fn draw(pen: Pen, camera: Camera, props: [Prop], parade: Parade, now: F64, aiming: Guide?) {
  pen.line_cap = :round
  pen.line_join = :round
  felt.placed(pen, -camera.corner * camera.scale, scale: camera.scale, () => {
    ground.draw(pen, camera, parade.street, now)
    draw_dropped(pen, parade)
    if aiming is some(shown) { guide.draw_below(pen, shown, parade) }
    for standing in back_to_front(camera, props, parade, now) {
      draw_standing(pen, standing, props, parade, now)
    }

    // Cheers would hang in the air during a pause, and hide the people that the player is aiming
    // at.
    if aiming is some(shown) {
      guide.draw_above(pen, shown, parade, camera.scale)
    } else {
      cheers.draw(pen, parade, now)
    }

    draw_airborne(pen, parade, now)
  })
}

fn back_to_front(camera: Camera, props: [Prop], parade: Parade, now: F64) -> List<Standing> {
  var seen: List<(F64, Standing)> = [(parade.street.float_at(now).position.y, :float)]
  for i, prop in props {
    if camera.sees(prop.position, prop.extent()) { seen.push((prop.depth(), :prop(i))) }
  }

  for person, spectator in parade.crowd {
    if camera.sees(spectator.position, 4.0) {
      seen.push((spectator.position.y, :spectator(person)))
    }
  }

  seen.sorted_by(((depth, _)) => depth).map(((_, standing)) => standing)
}

fn draw_standing(pen: Pen, standing: Standing, props: [Prop], parade: Parade, now: F64) {
  match standing {
    :prop(i) => town.draw(pen, props[i])
    :spectator(person) => cast.draw_spectator(pen, parade, person, now)
    :float => {
      float.draw(pen, parade.street.float_at(now), parade.street.speed * now)
      cast.draw_rider(pen, parade, now)
    }
  }
}

fn draw_dropped(pen: Pen, parade: Parade) {
  for number in parade.basket.favors(:dropped) {
    favor.draw(pen, number, flatten(parade.flights[number].landing()), radius: 0.2, turn: 2.0)
  }
}

// A shadow and a short trail show how high each favor is, and which way it's going.
fn draw_airborne(pen: Pen, parade: Parade, now: F64) {
  for number in parade.basket.favors(:in_air) {
    flight = parade.flights[number]
    point = flight.position_at(now)
    felt.oval(pen, flatten(point.on_ground()), 0.22, 0.13, felt.dark_thread)

    trail = List.filled_by(8, i => max(now - F64(i) * 0.04, flight.thrown_at))
    felt.trace_line(pen, trail.map(time => flatten(flight.position_at(time))))
    felt.stitch(pen, width: 0.045)
    favor.draw(pen, number, flatten(point), turn: (now - flight.thrown_at) * 7.0)
  }
}
