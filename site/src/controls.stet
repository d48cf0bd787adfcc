// The buttons under the street, and the keys that do the same.
import widgets/shortcuts { Command }
import ./flight { Arc }
import ./game
import ./sound
import ./vector { Vector }

pub type Move = aim_or_throw | ride_on | choose(Arc) | nudge(Vector) | help | mute

const nudge_step = 0.2

pub const commands: List<Command<Move>> = [
  Command { id: :aim_or_throw, label: "Pause to aim, and then throw", keys: "space" },
  Command { id: :nudge(Vector { x: -nudge_step }), label: "Move the pin left", keys: "left" },
  Command { id: :nudge(Vector { x: nudge_step }), label: "Move the pin right", keys: "right" },
  Command { id: :nudge(Vector { y: -nudge_step }), label: "Move the pin up", keys: "up" },
  Command { id: :nudge(Vector { y: nudge_step }), label: "Move the pin down", keys: "down" },
  Command { id: :choose(:dart), label: "Dart", keys: "1" },
  Command { id: :choose(:toss), label: "Toss", keys: "2" },
  Command { id: :choose(:lob), label: "Lob", keys: "3" },
  Command { id: :ride_on, label: "Ride on without throwing", keys: "escape" },
  Command { id: :mute, label: "Turn sound off or on", keys: "m" },
  Command { id: :help, label: "How to play", keys: "?" },
]

var listener = shortcuts.Listener()

pub fn press(event: KeyEvent) {
  // Only the arrows repeat. A held Space or Enter would aim and throw until the basket was empty.
  if event.repeat and event.key == "Enter" { event.prevent_default() }
  move = @listener.press(event, commands) else return
  if event.repeat and move is not :nudge(_) { return }

  match move {
    :aim_or_throw => if game.phase == :aiming { game.throw() } else { game.start_aiming() }
    :ride_on => game.ride_on()
    :choose(arc) => game.choose_arc(arc)
    :nudge(step) => game.nudge_aim(step)
    :mute => sound.toggle()
    :help => game.show_help(true)
  }
}

pub view Controls() {
  live is_aiming = game.phase == :aiming

  <div class="controls">
    <div class="arcs" role="group" aria-label="Kind of throw">
      for arc in Arc.all {
        <button
          aria-pressed={game.plan.arc == arc}
          title={arc.hint}
          on.click={game.choose_arc(arc)}
        >
          <svg viewBox="0 0 36 24" aria-hidden="true">
            <path d="M 3 14 Q 18 {24.0 - arc.seconds * 20.0} 33 21"/>
          </svg>
          {arc.label}
        </button>
      }
    </div>
    <p class="hint">{game.plan.arc.hint}</p>
    <button class="ride-on" disabled={not @is_aiming} on.click={game.ride_on()}>"Ride on"</button>
    <button
      class="primary throw"
      autofocus
      disabled={not game.parade.can_throw()}
      on.click={
        // The second half of a double click on "Pause and aim" isn't meant as a throw.
        if not @is_aiming { game.start_aiming() } else if event.click_count != 2 { game.throw() }
      }
    >
      if @is_aiming { "Throw" } else { "Pause and aim" }
      <kbd aria-hidden="true">"Space"</kbd>
    </button>
  </div>
}
