// The first screen, which lies over a parade that plays itself.
import ./game
import ./medals
import ./named { Named }
import ./records
import ./rosette { Rosette }
import ./routes { Route }

pub view Menu() {
  <div class="menu">
    <header>
      <h1>"Throws from the Float"</h1>
      <p>
        "One basket of favors, and a whole street to please. Allow for the float's speed, "
        "and for the tall people who catch everything meant for children."
      </p>
      <button class="small" on.click={game.show_help(true)}>"How to play"</button>
    </header>
    <nav aria-label="Streets">
      for named in Named.all { <StreetCard named={named}/> }
    </nav>
  </div>
}

view StreetCard(named: Named) {
  route = Route.named(named)
  live best = records.best(:named(named))
  live is_suggested = named
    == (Named.all.first_where(other => records.best(:named(other)) is none) else :thimble_lane)

  <button
    class="plain street-card"
    class.suggested={@is_suggested}
    aria-label="Ride {named.title}"
    autofocus={@is_suggested}
    on.click={game.start(route)}
  >
    <span class="words">
      <strong>{named.title}</strong>
      <span class="blurb">{named.blurb}</span>
      <small>
        if @best is some(score) {
          "Best: {score} of {route.crowd_size()}"
        } else {
          "{route.crowd_size()} people, {route.favors()} favors"
        }
      </small>
    </span>
    if @best is some(score) {
      <Rosette medal={medals.medal_for(score, route.crowd_size())}/>
    }
  </button>
}
