// The canvas on which the street is drawn.
import browser
import ./art/scene
import ./art/town
import ./camera { Camera }
import ./game

// A hidden tab gets no frames, so a longer gap than this counts as this.
const longest_frame = 0.25

live props = town.lay_out(game.route.parade().street, Int(game.route))

pub view Stage() {
  <canvas
    class="street"
    role="img"
    aria-label="The street"
    on.mount={await animate(element)}
  ></canvas>
}

fn animate(canvas: HTMLCanvasElement) {
  pen = canvas.get_context("2d") else return
  var last_frame = await Window.next_frame()
  loop {
    paint(canvas, pen)
    frame = await Window.next_frame()
    game.advance(min((frame - last_frame) / 1000.0, longest_frame))
    last_frame = frame
  }
}

fn paint(canvas: HTMLCanvasElement, pen: CanvasRenderingContext2D) {
  (width, height) = (F64(canvas.client_width), F64(canvas.client_height))
  if width == 0.0 or height == 0.0 { return }

  // Setting a canvas's size makes it start afresh, so that's only done when the size has changed.
  sharpness = min(window.device_pixel_ratio, 2.0)
  (across, down) = ((width * sharpness).to_int_clamped(), (height * sharpness).to_int_clamped())
  if canvas.width != across or canvas.height != down {
    canvas.width = across
    canvas.height = down
  }

  pen.set_transform(sharpness, 0, 0, sharpness, 0, 0)
  scene.draw(
    pen,
    Camera.following(game.parade.street, game.now, width, height),
    @props,
    game.parade,
    game.now,
  )
}
