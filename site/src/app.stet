import widgets/dialog
import ./caption { Caption }
import ./controls { Controls, WatchingControls }
import ./game
import ./help { Help }
import ./menu { Menu }
import ./picture { Picture }
import ./scoreboard { Scoreboard }
import ./speaker { BrowserSpeaker, Speaker }
import ./stage { Stage }

with Speaker = BrowserSpeaker {}

view Page() {
  <main
    class="light"
    on.keydown={if game.is_on_board { controls.press(event) }}
    on.mount={controls.listen()}
  >
    if game.phase == :picture { <Picture/> } else { <Street/> }
    if game.shows_help { <Help on.close={game.show_help(false)}/> }
    <dialog.ConfirmDialog/>
  </main>
}

view Street() {
  <div class="game">
    if game.is_on_board { <Scoreboard/> }
    <div class="stage" class.paused={game.phase == :aiming or game.cue is not none}>
      <Stage/>
      if not game.is_on_board { <Menu/> }
    </div>
    if game.is_on_board {
      <Caption/>
      if game.is_watching { <WatchingControls/> } else { <Controls/> }
    }
  </div>
}
