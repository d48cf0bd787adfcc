// The bar above the street: how far the float has come, and how the favors have gone.
import icons { Icon }
import ./game
import ./leaving
import ./ride
import ./sound

pub view Scoreboard() {
  live tally = game.seen.basket.tally()

  <header class="scoreboard">
    <Tool label="All streets" on.press={leaving.leave()}><Icon name={icons.arrow_left}/></Tool>
    <hgroup>
      if game.is_watching { <p>"Watching"</p> }
      <h1>{ride.route.title()}</h1>
    </hgroup>
    <Ribbon/>
    <dl class="counts">
      <div class="score">
        <dt>"Pleased"</dt>
        <dd>"{game.seen.basket.score()} of {game.seen.crowd.size}"</dd>
      </div>
      <div><dt>"In basket"</dt><dd>"{@tally.in_basket}"</dd></div>
      <div><dt>"Caught"</dt><dd>"{@tally.caught}"</dd></div>
      <div><dt>"Dropped"</dt><dd>"{@tally.dropped}"</dd></div>
    </dl>
    <Tool
      label={if sound.is_muted { "Turn sound on" } else { "Turn sound off" }}
      on.press={sound.toggle()}
    >
      <Icon name={if sound.is_muted { icons.volume_x } else { icons.volume_2 }}/>
    </Tool>
    <Tool label="How to play" on.press={game.show_help(true)}>
      <Icon name={icons.circle_question_mark}/>
    </Tool>
  </header>
}

view Tool(label: Str, children: view(), on.press) {
  <button class="ghost icon" aria-label={label} title={label} on.click={on.press()}>
    children()
  </button>
}

// The street in miniature, with a bead for each person, so that the player can ration the basket.
view Ribbon() {
  live places = ride.route.places()
  live length = ride.route.street().length()
  live percent = (game.seen.progress() * 100.0).round_to(1)

  <div
    class="ribbon"
    role="progressbar"
    aria-label="Street covered"
    aria-valuenow={@percent.round()}
  >
    for person, place in @places key person {
      <span
        class="bead bead-{place.build.name}"
        class.near={place.side > 0.0}
        class.pleased={game.seen.basket.is_pleased(person)}
        style.left="{place.along / @length * 100.0}%"
      ></span>
    }
    <span class="needle" style.left="{@percent}%"></span>
  </div>
}
