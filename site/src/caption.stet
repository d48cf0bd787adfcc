// The line of words at the top of the street.
import ./commentary
import ./game

const seconds_of_news = 3.5

live words = match game.phase {
  :aiming => while_aiming()
  :watching(_) => while_watching()
  else => while_riding()
}

// A tip plays the parade forward, so it's kept for as long as the pin stays near the same child.
live child: Int? = if game.phase == :aiming {
  commentary.child_aimed_at(game.parade, game.plan)
} else {
  none
}

live tip = if @child is some(child) { commentary.tip_about(game.parade, child) } else { none }

fn while_aiming() -> Text {
  parade = game.parade
  motion = commentary.motion(parade.street, parade.now())
  if @tip?.advice(parade, game.plan) is some(advice) { return "{motion} {advice}" }
  if parade.basket.thrown >= 2 { return motion }
  "{motion} Drag the blue pin, allow for the drift that the gold beads show, and press Throw."
}

fn fresh_news() -> Text? {
  parade = game.seen
  news = try parade.news.last()
  if parade.now() - news.at < seconds_of_news { commentary.describe(parade, news) } else { none }
}

fn while_watching() -> Text {
  if game.cue is some(cue) { return commentary.announce(game.seen, cue) }
  if game.seen.basket.thrown == 0 { return "The seamstress will stop to show you each throw." }
  fresh_news() else ""
}

fn while_riding() -> Text {
  parade = game.parade
  if fresh_news() is some(news) { return news }
  if parade.basket.is_empty() { return "The basket is empty. On to the crowd picture!" }
  if parade.basket.thrown == 0 {
    "When someone is near, press on the street to pause and aim."
  } else {
    ""
  }
}

pub view Caption() {
  <p class="caption" role="status">
    if not @words.is_empty() { <span>{@words}</span> }
  </p>
}
