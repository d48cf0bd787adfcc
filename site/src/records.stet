// The best score on each street, which the browser keeps between visits.
import json { Json }
import storage
import ./routes { Route }

data Records { best_scores: Map<Text, Int> = Map() }
Records is Json

live saved = storage.slot("throws-from-the-float", Records {})

// A saved score that the street couldn't have given is ignored.
pub fn best(route: Route) -> Size? {
  score = try @saved.value.best_scores.get(route.name)
  if 0 <= score <= route.crowd_size() { score } else { none }
}

pub fn note(route: Route, score: Size) {
  if best(route) is some(record) and record >= score { return }
  @saved.change(it => it.best_scores[route.name] = score)
}
