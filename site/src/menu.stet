// The first screen, which lies over a parade that plays itself.
import ./game
import ./medals
import ./named { Named }
import ./numbered
import ./records
import ./rosette { Rosette }
import ./routes { Route }

pub view Menu() {
  <div class="menu">
    <header>
      <h1>"Throws from the Float"</h1>
      <p>
        "One basket of favors, and a whole street to please. Allow for the float's speed, "
        "and for the tall people who catch everything meant for children."
      </p>
      <button class="small" on.click={game.show_help(true)}>"How to play"</button>
    </header>
    <nav aria-label="Streets">
      for named in Named.all { <StreetCard named={named}/> }
      <NumberCard/>
    </nav>
  </div>
}

view StreetCard(named: Named) {
  live is_suggested = named
    == (Named.all.first_where(other => records.best(:named(other)) is none) else :thimble_lane)

  <button
    class="plain street-card"
    class.suggested={@is_suggested}
    aria-label="Ride {named.title}"
    autofocus={@is_suggested}
    on.click={game.start(:named(named))}
  >
    <Description route={:named(named)}/>
  </button>
}

view NumberCard() {
  var typed = "{records.lowest_without_gold() else 1}"
  live number = numbered.read_number(@typed)

  <form class="street-card numbered" on.submit={game.start(:numbered(@number else return))}>
    if @number is some(number) {
      <Description route={:numbered(number)}/>
    } else {
      <small class="words" role="alert">"Pick a number from 1 to {numbered.last}."</small>
    }
    <span class="entry">
      <input
        aria-label="Street number"
        aria-invalid={@number is none}
        inputmode="numeric"
        autocomplete="off"
        value={edit @typed}
      />
      <button class="primary">"Ride"</button>
    </span>
  </form>
}

view Description(route: Route) {
  live best = records.best(route)

  <span class="words">
    <strong>{route.title()}</strong>
    <span class="blurb">{route.blurb()}</span>
    <small>
      if @best is some(score) {
        "Best: {score} of {route.crowd_size()}"
      } else {
        "{route.crowd_size()} people, {route.favors()} favors"
      }
    </small>
  </span>
  if @best is some(score) {
    <Rosette medal={medals.medal_for(score, route.crowd_size())}/>
  }
}
