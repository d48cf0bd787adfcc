// The whole street, drawn from back to front.
import browser
import ../camera { Camera }
import ../parade { Parade }
import ./felt { Pen }
import ./float
import ./ground

// `now` may be a little past the parade's last tick, which keeps the motion smooth on any screen.
pub fn draw(pen: Pen, camera: Camera, parade: Parade, now: F64) {
  pen.line_cap = :round
  pen.line_join = :round
  felt.placed(pen, -camera.corner * camera.scale, scale: camera.scale, () => {
    ground.draw(pen, camera, parade.street, now)
    float.draw(pen, parade.street.float_at(now), parade.street.speed * now)
  })
}
