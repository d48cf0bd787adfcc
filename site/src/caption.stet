// The line of words at the top of the street.
import ./aiming
import ./commentary
import ./game
import ./ride

live words = match game.phase {
  :aiming => commentary.while_aiming(ride.parade, aiming.plan, kept: @tip)
  :watching(showing) => commentary.while_watching(showing)
  else => commentary.while_riding(ride.parade)
}

// A tip plays the parade forward, so it's kept for as long as the pin stays near the same child.
live child: Int? = if game.phase == :aiming {
  commentary.child_aimed_at(ride.parade, aiming.plan)
} else {
  none
}

live tip = if @child is some(child) { commentary.tip_about(ride.parade, child) } else { none }

pub view Caption() {
  <p class="caption" role="status">
    if not @words.is_empty() { <span>{@words}</span> }
  </p>
}
