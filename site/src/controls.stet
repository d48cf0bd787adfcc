// The buttons under the street, and the keys that do the same.
import browser
import widgets/shortcuts { Command }
import ./aiming
import ./double_click
import ./flight { Arc }
import ./game
import ./ride
import ./sound
import ./space_bar
import ./vector { Vector }
import ./watching

pub type Move =
  | aim_or_throw
  | ride_on
  | choose(Arc)
  | nudge(Vector)
  | hold
  | stop_watching
  | help
  | mute

const nudge_step = 0.2

pub const commands: List<Command<Move>> = [
  Command { id: :aim_or_throw, label: "Pause to aim, and then throw", keys: "space" },
  Command { id: :nudge(Vector { x: -nudge_step }), label: "Move the pin left", keys: "left" },
  Command { id: :nudge(Vector { x: nudge_step }), label: "Move the pin right", keys: "right" },
  Command { id: :nudge(Vector { y: -nudge_step }), label: "Move the pin up", keys: "up" },
  Command { id: :nudge(Vector { y: nudge_step }), label: "Move the pin down", keys: "down" },
  Command { id: :choose(:dart), label: "Dart", keys: "1" },
  Command { id: :choose(:toss), label: "Toss", keys: "2" },
  Command { id: :choose(:lob), label: "Lob", keys: "3" },
  Command { id: :ride_on, label: "Ride on without throwing", keys: "escape" },
] + common_commands

const watching_commands: List<Command<Move>> = [
  Command { id: :hold, label: "Hold, or go on", keys: "space" },
  Command { id: :stop_watching, label: "Stop watching", keys: "escape" },
] + common_commands

const common_commands: List<Command<Move>> = [
  Command { id: :mute, label: "Turn sound off or on", keys: "m" },
  Command { id: :help, label: "How to play", keys: "?" },
]

var listener = shortcuts.Listener()

// This listens to the whole document, since <main> hears nothing from inside a dialog.
pub fn listen() {
  // A held key would go on to press a button in the dialog or on the screen that it has opened.
  document.on_keydown(
    event => if event.repeat and event.key is " " | "Enter" { event.prevent_default() },
    capture: true,
  )

  space_bar.listen()
}

pub fn press(event: KeyEvent) {
  if shortcuts.keys_of(event) is some("tab" | "shift+tab") { space_bar.note(:tabbed) }

  // Only the arrows repeat. A held Space would aim and throw until the basket was empty.
  move =
    @listener.press(event, if game.is_watching { watching_commands } else { commands }) else return
  if event.repeat and move is not :nudge(_) { return }

  match move {
    :aim_or_throw => space_bar.press(() => aim_or_throw())
    :hold => space_bar.press(() => watching.hold_or_go_on())
    :stop_watching => game.stop_watching()
    :ride_on => ride_on()
    :choose(arc) => aiming.choose_arc(arc)
    :nudge(step) => aiming.nudge(step)
    :mute => sound.toggle()
    :help => game.show_help(true)
  }
}

fn aim_or_throw() {
  if game.phase == :aiming { aiming.throw() } else { aiming.start() }
}

fn ride_on() {
  if game.phase == :aiming { space_bar.note(:rode_on) }
  game.ride_on()
}

pub view Controls() {
  live is_aiming = game.phase == :aiming

  <div class="controls">
    <div class="arcs" role="group" aria-label="Kind of throw">
      for arc in Arc.all {
        <button
          aria-pressed={aiming.plan.arc == arc}
          title={arc.hint}
          on.click={aiming.choose_arc(arc)}
        >
          <svg viewBox="0 0 36 24" aria-hidden="true">
            <path d="M 3 14 Q 18 {24.0 - arc.seconds * 20.0} 33 21"/>
          </svg>
          {arc.label}
        </button>
      }
    </div>
    <p class="hint">{aiming.plan.arc.hint}</p>
    <button class="ride-on" disabled={not @is_aiming} on.click={ride_on()}>"Ride on"</button>
    <button
      class="primary throw"
      autofocus
      disabled={not ride.parade.can_throw()}
      on.click={
        if not @is_aiming {
          aiming.start()
        } else if not double_click.is_second_half(event) {
          aiming.throw()
        }
      }
    >
      if @is_aiming { "Throw" } else { "Pause and aim" }
      <kbd aria-hidden="true">"Space"</kbd>
    </button>
  </div>
}

pub view WatchingControls() {
  <div class="controls watching">
    <button
      class="stop"
      on.click={if not double_click.is_second_half(event) { game.stop_watching() }}
    >
      "Stop watching"
      <kbd aria-hidden="true">"Esc"</kbd>
    </button>
    <button class="primary throw" autofocus on.click={watching.hold_or_go_on()}>
      if watching.is_held { "Go on" } else { "Hold" }
      <kbd aria-hidden="true">"Space"</kbd>
    </button>
  </div>
}
