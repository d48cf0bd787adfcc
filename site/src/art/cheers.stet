// The words and confetti that pop up where a favor has just come down.
import browser
import math { tau }
import ../camera { Flat, flatten }
import ../parade { News, Parade }
import ./felt { Pen, at }

const seconds_shown = 1.5

pub fn draw(pen: Pen, parade: Parade, now: F64) {
  for news in parade.news {
    age = (now - news.at) / seconds_shown
    if age >= 1.0 { continue }
    pen.global_alpha = min((1.0 - age) * 4.0, 1.0)
    draw_one(pen, parade, news, age)
  }

  pen.global_alpha = 1
}

// `age` runs from 0 to 1.
fn draw_one(pen: Pen, parade: Parade, news: News, age: F64) {
  claim felt.tag.calls.size == 1
  claim before felt.tag(words: words) { words.starts_with("+1") == (news.outcome is :pleased(_)) }
  claim before felt.tag(words: words) {
    if news.outcome is :pleased(person) { words == "+1 {parade.crowd[person].name}" }
  }

  rise = at(0.0, -0.5 - age * 0.5)
  match news.outcome {
    :pleased(person) => {
      top = above(parade, person)
      draw_confetti(pen, top + at(0.0, 0.4), age)
      felt.tag(
        pen,
        "+1 {parade.crowd[person].name}",
        top + rise,
        0.34,
        color: felt.cream,
        ground: felt.red,
      )
    }
    :repeat(person) => felt.tag(pen, "Hands full", above(parade, person) + rise, 0.28)
    :dropped => felt.tag(pen, "Dropped", flatten(parade.flights[news.favor].landing()) + rise, 0.28)
  }
}

fn above(parade: Parade, person: Int) -> Flat {
  spectator = parade.crowd[person]
  flatten(spectator.position) - at(0.0, spectator.build.height())
}

fn draw_confetti(pen: Pen, center: Flat, age: F64) {
  colors: List<Text> = [felt.red, felt.gold, felt.teal, felt.cream]
  for i in 0..16 {
    angle = F64(i) * tau / 16.0
    spread = age.sqrt() * (1.0 + F64(i % 3) * 0.35)
    scrap = center + at(angle.cos(), angle.sin()) * spread + at(0.0, age * age)
    felt.placed(pen, scrap, turn: angle + age * 9.0, () => {
      felt.box(pen, at(-0.07, -0.04), 0.14, 0.08, colors[i % colors.size], radius: 0.0)
    })
  }
}
