// The best score on each street, which the browser keeps between visits.
import json { Json }
import storage
import ./numbered { Number }
import ./routes { Route }

type Records { best_scores: Map<Text, Int> = Map() }
  // No street's best score is ever lowered or forgotten.
  claim every method {
    every route: Route {
      if old @best(route) is some(record) { @best(route) is some(kept) and kept >= record }
    }
  }

Records is Json

fn key_of(route: Route) -> Text {
  match route {
    :named(named) => named.name
    :numbered(number) => "{number}"
  }
}

// A saved score that the street couldn't have given is ignored.
fn Records.best(self, route: Route) -> Size? {
  score = try @best_scores.get(key_of(route))
  if 0 <= score <= route.crowd_size() { score } else { none }
}

fn Records.note(edit self, route: Route, score: Size) {
  require score <= route.crowd_size()
  claim @best(route) == some(max(old @best(route) else 0, score))

  if @best(route) is some(record) and record >= score { return }
  @best_scores[key_of(route)] = score
}

fn Records.has_gold(self, route: Route) -> Bool { @best(route) == some(route.crowd_size()) }

fn Records.lowest_without_gold(self) -> Number? {
  claim if result is some(lowest) { not @has_gold(:numbered(lowest)) }
  claim every number: Number {
    if result is none or number < (result else 0) { @has_gold(:numbered(number)) }
  }

  for number in 1..=numbered.last {
    if not @has_gold(:numbered(number)) { return number }
  }

  none
}

live saved = storage.slot("throws-from-the-float", Records {})

pub fn best(route: Route) -> Size? { @saved.value.best(route) }

pub fn lowest_without_gold() -> Number? { @saved.value.lowest_without_gold() }

// `change` compares with the newest saved score, which this tab may not have heard of.
pub fn note(route: Route, score: Size) { @saved.change(it => it.note(route, score)) }
