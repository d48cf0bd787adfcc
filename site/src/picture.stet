// The end of a route: the crowd picture, the score, and who got what.
import browser
import icons { Icon }
import ./art/portrait
import ./basket { Basket }
import ./favors
import ./game
import ./medals
import ./records
import ./rosette { Rosette }
import ./seating

const pixels = 1800

pub view Picture() {
  <div class="ending">
    <div class="top">
      <Portrait/>
      <Verdict/>
    </div>
    <section>
      <h2>"Who got what"</h2>
      <ul class="roll">
        for person, spectator in game.parade.crowd key person {
          <li class.left-out={not game.parade.basket.is_pleased(person)}>
            <b>{spectator.name}</b>
            " {holding(game.parade.basket, person)}"
          </li>
        }
      </ul>
    </section>
  </div>
}

fn holding(basket: Basket, person: Int) -> Text {
  held = basket.favors(:caught(person))
  if held.is_empty() { "nothing" } else { held.map(favors.name).join(" and ") }
}

view Portrait() {
  claim before portrait.draw(title: title) { title == game.route.title() }

  live seats = seating.arrange(game.parade.crowd)

  <canvas
    id="portrait"
    width={pixels}
    height={(F64(pixels) * @seats.size.y / @seats.size.x).to_int_clamped()}
    role="img"
    aria-label="The crowd picture"
    on.mount={
      pen = element.get_context("2d") else return
      portrait.draw(pen, game.route.title(), game.parade, @seats, F64(pixels))
    }
  ></canvas>
}

view Verdict() {
  live score = game.parade.basket.score()
  live medal = medals.medal_for(@score, game.parade.crowd.size)
  live tally = game.parade.basket.tally()
  live children = game.parade.children()

  <section class="verdict">
    <Rosette medal={@medal}/>
    // The focus goes here and not to a button, in case the player is still pressing Space.
    <h1 tabindex="-1" autofocus>"{@score} of {game.parade.crowd.size} pleased"</h1>
    <p>{@medal.verdict}</p>
    <dl>
      <dt>"Children pleased"</dt>
      <dd>
        "{@children.count(child => game.parade.basket.is_pleased(child))} of {@children.size}"
      </dd>
      <dt>"Caught"</dt>
      <dd>"{@tally.caught}"</dd>
      <dt>"Dropped"</dt>
      <dd>"{@tally.dropped}"</dd>
      <dt>"Still in the basket"</dt>
      <dd>"{@tally.in_basket}"</dd>
      <dt>"Best on this street"</dt>
      <dd>"{records.best(game.route) else @score}"</dd>
    </dl>
    if game.route.next() is some(next) {
      <WayOut class="primary" on.press={game.start(next)}>"On to {next.title()}"</WayOut>
    }
    <WayOut on.press={game.start(game.route)}><Icon name={icons.rotate_ccw}/>"Ride again"</WayOut>
    <WayOut on.press={game.start_watching()}><Icon name={icons.eye}/>"Show me how"</WayOut>
    <button on.click={await save_picture()}><Icon name={icons.download}/>"Save the picture"</button>
    <WayOut on.press={game.show_menu()}><Icon name={icons.arrow_left}/>"All streets"</WayOut>
  </section>
}

// The second half of a double click on "Stop watching" can land here, and mustn't lose the picture.
view WayOut(children: view(), on.press, ...button) {
  <button ... on.click={if event.click_count != 2 { on.press() }}>
    children()
  </button>
}

fn save_picture() {
  canvas = document.element("canvas#portrait")
  name = "{game.route.title()}.png"
  image = await canvas.blob("image/png") else return
  Files.download(File([image], name, type: "image/png"))
}
