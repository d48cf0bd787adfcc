import ./caption { Caption }
import ./controls { Controls }
import ./game
import ./picture { Picture }
import ./scoreboard { Scoreboard }
import ./stage { Stage }

view Page() {
  <main on.keydown={if game.phase != :picture { controls.press(event) }}>
    match game.phase {
      :riding | :aiming => <Ride/>
      :picture => <Picture/>
    }
  </main>
}

view Ride() {
  <div class="game">
    <Scoreboard/>
    <div class="stage" class.paused={game.phase == :aiming}>
      <Stage/>
      <Caption/>
    </div>
    <Controls/>
  </div>
}
