// The line of words at the top of the street.
import ./commentary
import ./game

live words = match game.phase {
  :aiming => commentary.while_aiming(game.parade, game.plan, kept: @tip)
  :watching(showing) => commentary.while_watching(showing)
  else => commentary.while_riding(game.parade)
}

// A tip plays the parade forward, so it's kept for as long as the pin stays near the same child.
live child: Int? = if game.phase == :aiming {
  commentary.child_aimed_at(game.parade, game.plan)
} else {
  none
}

live tip = if @child is some(child) { commentary.tip_about(game.parade, child) } else { none }

pub view Caption() {
  <p class="caption" role="status">
    if not @words.is_empty() { <span>{@words}</span> }
  </p>
}
