// The bar above the street: how far the float has come, and how the favors have gone.
import icons { Icon }
import ./game

pub view Scoreboard() {
  live tally = game.parade.basket.tally()

  <header class="scoreboard">
    <button class="ghost icon" aria-label="All streets" title="All streets" on.click={game.leave()}>
      <Icon name={icons.arrow_left}/>
    </button>
    <h1>{game.route.title}</h1>
    <Ribbon/>
    <dl class="counts">
      <div class="score">
        <dt>"Pleased"</dt>
        <dd>"{game.parade.basket.score()} of {game.parade.crowd.size}"</dd>
      </div>
      <div><dt>"In basket"</dt><dd>"{@tally.in_basket}"</dd></div>
      <div><dt>"Caught"</dt><dd>"{@tally.caught}"</dd></div>
      <div><dt>"Dropped"</dt><dd>"{@tally.dropped}"</dd></div>
    </dl>
    <button
      class="ghost icon"
      aria-label="How to play"
      title="How to play"
      on.click={game.show_help(true)}
    >
      <Icon name={icons.circle_question_mark}/>
    </button>
  </header>
}

// The street in miniature, with a bead for each person, so that the player can ration the basket.
view Ribbon() {
  live places = game.route.places()
  live length = game.route.parade().street.length()
  live percent = (game.parade.progress() * 100.0).round_to(1)

  <div
    class="ribbon"
    role="progressbar"
    aria-label="Street covered"
    aria-valuenow={@percent.round()}
  >
    for person, place in @places key person {
      <span
        class="bead bead-{place.build.name}"
        class.near={place.side > 0.0}
        class.pleased={game.parade.basket.is_pleased(person)}
        style.left="{place.along / @length * 100.0}%"
      ></span>
    }
    <span class="needle" style.left="{@percent}%"></span>
  </div>
}
