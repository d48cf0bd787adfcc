// Whose Space is. It's the game's, to pause, throw and hold with, until Tab reaches a button. Then
// it presses that button, until the player goes back to the pointer or rides on.
//
// The browser's :focus-visible can't tell these apart, since any key turns that on.
import browser

pub type Owner = game | focused_button

// Everything that hands Space over, and whose it then is.
pub table Handover | owner: Owner {
  tabbed           | :focused_button
  // A press on the street or on any button, even in a dialog.
  pointed          | :game
  // From a pause. An Escape while the float is rolling isn't this.
  rode_on          | :game
  // Space came with no button to press. A pause then enables "Ride on" again, and some browsers
  // have left the focus on it.
  found_no_button  | :game
}

var owner = Owner.game

pub fn note(handover: Handover) { @owner = handover.owner }

// It's one of the ride's own, and not a dialog's.
const focused_button = ".game button:enabled:focus"

fn is_on_a_button() -> Bool { document.query_selector(focused_button) is not none }

// Presses the focused button, if Space is that button's, and otherwise does what the game wants.
pub fn press(for_the_game: fn()) {
  if not is_on_a_button() { note(:found_no_button) }
  match @owner {
    :focused_button => Window.click_match(focused_button, 0)
    :game => for_the_game()
  }
}

// These listen to the whole document, since <main> hears nothing from inside a dialog.
pub fn listen() {
  // When Tab comes into the page from the browser's own bar, only its release is heard.
  document.on_keyup(event => {
    is_switching_windows = event.ctrl_key or event.alt_key or event.meta_key
    if event.key == "Tab" and not is_switching_windows and is_on_a_button() { note(:tabbed) }
  }, capture: true)

  document.on_pointerdown(
    event => if event.target?.as<Element>()?.closest("button, canvas") is not none {
      note(:pointed)
    },
    capture: true,
  )
}
