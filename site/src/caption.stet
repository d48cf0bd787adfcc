// The line of words at the top of the street.
import ./commentary
import ./game

live words = match game.phase {
  :aiming => while_aiming()
  :watching(showing) => commentary.while_watching(showing)
  else => commentary.while_riding(game.parade)
}

// A tip plays the parade forward, so it's kept for as long as the pin stays near the same child.
live child: Int? = if game.phase == :aiming {
  commentary.child_aimed_at(game.parade, game.plan)
} else {
  none
}

live tip = if @child is some(child) { commentary.tip_about(game.parade, child) } else { none }

fn while_aiming() -> Text {
  parade = game.parade
  motion = commentary.motion(parade.street, parade.now())
  if @tip?.advice(parade, game.plan) is some(advice) { return "{motion} {advice}" }
  if parade.basket.thrown >= 2 { return motion }
  "{motion} Drag the blue pin, allow for the drift that the gold beads show, and press Throw."
}

pub view Caption() {
  <p class="caption" role="status">
    if not @words.is_empty() { <span>{@words}</span> }
  </p>
}
