// The canvas on which the street is drawn.
import browser
import ./aiming
import ./art/guide { Guide }
import ./art/scene
import ./art/town
import ./camera { Camera, Flat }
import ./game
import ./ride

// A hidden tab gets no frames, so a longer gap than this counts as this.
const longest_frame = 0.25

live props = town.lay_out(game.seen_route.street(), game.seen_route.index())

// There's none if the window leaves no room for the street.
fn camera_for(width: F64, height: F64) -> Camera? {
  if width == 0.0 or height == 0.0 { return none }
  camera = Camera.following(game.seen.street, game.now, width, height)

  // The menu takes up the top and the bottom, so the street is shown smaller behind it.
  if game.phase == :menu and width > height { camera.pulled_back(1.35) } else { camera }
}

pub view Stage() {
  // The finger or mouse that is moving the pin.
  var dragging: Int? = none

  fn aim(event: PointerEvent) {
    camera = camera_for(event.width, event.height) else return
    aiming.pin_at(camera.ground_under(Flat { x: event.x, y: event.y }))
  }

  <canvas
    class="street"
    class.watched={game.is_watching}
    role="img"
    aria-label="The street"
    on.mount={await animate(element)}
    on.pointerdown={
      if event.button != 0 { return }
      @dragging = event.id
      aiming.start()
      aim(event)
    }
    on.pointermove={if @dragging == event.id { aim(event) }}
    on.pointerup={if @dragging == event.id { @dragging = none }}
    on.pointercancel={if @dragging == event.id { @dragging = none }}
  ></canvas>
}

fn animate(canvas: HTMLCanvasElement) {
  pen = canvas.get_context("2d") else return
  var last_frame = await Window.next_frame()
  loop {
    paint(canvas, pen)
    frame = await Window.next_frame()
    game.advance(min((frame - last_frame) / 1000.0, longest_frame))
    last_frame = frame
  }
}

fn paint(canvas: HTMLCanvasElement, pen: CanvasRenderingContext2D) {
  (width, height) = (F64(canvas.client_width), F64(canvas.client_height))
  camera = camera_for(width, height) else return

  // Setting a canvas's size makes it start afresh, so that's only done when the size has changed.
  sharpness = min(window.device_pixel_ratio, 2.0)
  (across, down) = ((width * sharpness).to_int_clamped(), (height * sharpness).to_int_clamped())
  if canvas.width != across or canvas.height != down {
    canvas.width = across
    canvas.height = down
  }

  pen.set_transform(sharpness, 0, 0, sharpness, 0, 0)
  setting = if game.phase == :aiming { some(aiming.plan) } else { game.cue?.throw }
  guide = setting.map(plan => Guide { plan, thread: ride.route.thread() })
  scene.draw(pen, camera, @props, game.seen, game.now, guide)
}
