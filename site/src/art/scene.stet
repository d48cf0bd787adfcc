// The whole street, drawn from back to front.
import browser
import ../camera { Camera }
import ../parade { Parade }
import ./cast
import ./felt { Pen }
import ./float
import ./ground
import ./town { Prop }

// Something that stands up from the ground, and so may hide what's behind it.
type Standing = prop(Int) | spectator(Int) | float

// `now` may be a little past the parade's last tick, which keeps the motion smooth on any screen.
pub fn draw(pen: Pen, camera: Camera, props: [Prop], parade: Parade, now: F64) {
  pen.line_cap = :round
  pen.line_join = :round
  felt.placed(pen, -camera.corner * camera.scale, scale: camera.scale, () => {
    ground.draw(pen, camera, parade.street, now)
    for standing in back_to_front(camera, props, parade, now) {
      match standing {
        :prop(i) => town.draw(pen, props[i])
        :spectator(person) => cast.draw_spectator(pen, parade, person, now)
        :float => {
          float.draw(pen, parade.street.float_at(now), parade.street.speed * now)
          cast.draw_rider(pen, parade, now)
        }
      }
    }
  })
}

fn back_to_front(camera: Camera, props: [Prop], parade: Parade, now: F64) -> List<Standing> {
  var seen: List<(F64, Standing)> = [(parade.street.float_at(now).position.y, :float)]
  for i, prop in props {
    if camera.sees(prop.position, 6.5) { seen.push((prop.position.y, :prop(i))) }
  }

  for person, spectator in parade.crowd {
    if camera.sees(spectator.position, 4.0) {
      seen.push((spectator.position.y, :spectator(person)))
    }
  }

  seen.sorted_by(((depth, _)) => depth).map(((_, standing)) => standing)
}
