// The end of a route: the crowd picture, the score, and who got what.
import browser
import icons { Icon }
import widgets/dialog
import ./art/portrait
import ./basket { Basket }
import ./double_click
import ./favors
import ./game
import ./medals
import ./records
import ./ride
import ./rosette { Rosette }
import ./seating { Seating }

const saved_pixels = 1800

// In pixels a meter. The names are then in 15-pixel type, whose capitals are 11 high.
const enlarged_scale = 80.0

pub view Picture() {
  <div class="ending">
    <div class="top">
      <Portrait/>
      <Verdict/>
    </div>
    <section>
      <h2>"Who got what"</h2>
      <ul class="roll">
        for person, spectator in ride.parade.crowd key person {
          <li class.left-out={not ride.parade.basket.is_pleased(person)}>
            <b>{spectator.name}</b>
            " {holding(ride.parade.basket, person)}"
          </li>
        }
      </ul>
    </section>
  </div>
}

fn holding(basket: Basket, person: Int) -> Text {
  held = basket.favors(:caught(person))
  if held.is_empty() { "nothing" } else { held.map(favors.name).join(" and ") }
}

view Portrait() {
  var is_enlarged = false
  live seats = seating.arrange(ride.parade.crowd)

  <button
    class="plain enlarge"
    aria-label="Enlarge the crowd picture"
    on.click={@is_enlarged = true}
  >
    <Sampler id="portrait" seats={@seats} pixels={saved_pixels}/>
    <span class="lens"><Icon name={icons.zoom_in}/></span>
  </button>
  if @is_enlarged {
    <Enlarged seats={@seats} on.close={@is_enlarged = false}/>
  }
}

view Enlarged(seats: Seating, on.close) {
  width = (seats.size.x * enlarged_scale).to_int_clamped()

  <dialog.Dialog class="enlarged" aria-label="The crowd picture, enlarged" on.close={on.close()}>
    <div class="bar"><button on.click={on.close()}><Icon name={icons.x}/>"Close"</button></div>
    <div
      class="scroller"
      role="group"
      aria-label="Scroll around the picture"
      tabindex="0"
      autofocus
    >
      // It's drawn at twice its size, for a phone's sharp screen.
      <div style.min-width="{width}px">
        <Sampler id="enlargement" seats={seats} pixels={2 * width}/>
      </div>
    </div>
  </dialog.Dialog>
}

// The picture itself, on a canvas that's this many pixels wide.
view Sampler(id: HtmlName, seats: Seating, pixels: Int) {
  claim before portrait.draw(title: title) { title == ride.route.title() }

  <canvas
    id={id}
    width={pixels}
    height={(F64(pixels) * seats.size.y / seats.size.x).to_int_clamped()}
    role="img"
    aria-label="The crowd picture"
    on.mount={
      // This asks for a canvas that isn't on the GPU, and so outlasts a reset of the graphics. If
      // the browser loses it even so, it's given back blank.
      pen = element.get_context("2d", will_read_frequently: true) else return
      loop {
        portrait.draw(pen, ride.route.title(), ride.parade, seats, F64(pixels))
        _ = await element.next_contextrestored()
      }
    }
  ></canvas>
}

view Verdict() {
  live score = ride.parade.basket.score()
  live medal = medals.medal_for(@score, ride.parade.crowd.size)
  live tally = ride.parade.basket.tally()
  live children = ride.parade.children()

  <section class="verdict">
    <Rosette medal={@medal}/>
    // The focus goes here and not to a button, in case the player is still pressing Space. That
    // mustn't scroll the picture away, either.
    <h1 tabindex="-1" autofocus on.keydown.space.prevent={}>
      "{@score} of {ride.parade.crowd.size} pleased"
    </h1>
    <p>{@medal.verdict}</p>
    <dl>
      <dt>"Children pleased"</dt>
      <dd>
        "{@children.count(child => ride.parade.basket.is_pleased(child))} of {@children.size}"
      </dd>
      <dt>"Caught"</dt>
      <dd>"{@tally.caught}"</dd>
      <dt>"Dropped"</dt>
      <dd>"{@tally.dropped}"</dd>
      <dt>"Still in the basket"</dt>
      <dd>"{@tally.in_basket}"</dd>
      <dt>"Best on this street"</dt>
      <dd>"{records.best(ride.route) else @score}"</dd>
    </dl>
    if ride.route.next() is some(next) {
      <WayOut class="primary" on.press={game.start(next)}>"On to {next.title()}"</WayOut>
    }
    <WayOut on.press={game.start(ride.route)}><Icon name={icons.rotate_ccw}/>"Ride again"</WayOut>
    <WayOut on.press={game.start_watching()}><Icon name={icons.eye}/>"Show me how"</WayOut>
    <button on.click={await save_picture()}><Icon name={icons.download}/>"Save the picture"</button>
    <WayOut on.press={game.show_menu()}><Icon name={icons.arrow_left}/>"All streets"</WayOut>
  </section>
}

// A button that leaves the ending.
view WayOut(children: view(), on.press, ...button) {
  <button ... on.click={if not double_click.is_second_half(event) { on.press() }}>
    children()
  </button>
}

fn save_picture() {
  canvas = document.element("canvas#portrait")
  name = "{ride.route.title()}.png"
  pen = canvas.get_context("2d") else return
  while pen.is_context_lost() { _ = await Window.next_frame() }
  image = await canvas.blob("image/png") else return
  Files.download(File([image], name, type: "image/png"))
}
