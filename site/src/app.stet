import ./caption { Caption }
import ./controls { Controls }
import ./game
import ./scoreboard { Scoreboard }
import ./stage { Stage }

view Page() {
  <main class="game" on.keydown={controls.press(event)}>
    <Scoreboard/>
    <div class="stage" class.paused={game.phase == :aiming}>
      <Stage/>
      <Caption/>
    </div>
    <Controls/>
  </main>
}
