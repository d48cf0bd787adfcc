// Working out a throw from where the float is now, and trying it on a copy of the parade.
import ./flight { Arc, Throw }
import ./parade { News, Parade }
import ./vector { Vector }

// The ground under the seamstress's hand, from which a throw's aim is measured.
pub fn under_hand(parade: Parade) -> Vector { parade.street.hand_at(parade.now()).on_ground() }

pub fn pin_of(parade: Parade, throw: Throw) -> Vector { under_hand(parade) + throw.aim }

// The aim that puts the pin on this spot, with no allowance for drift.
pub fn aim_for(parade: Parade, spot: Vector) -> Vector { spot - under_hand(parade) }

// A throw that allows for the drift, and so comes down on this spot.
pub fn landing_on(parade: Parade, spot: Vector, arc: Arc) -> Throw {
  Throw.landing_on(spot, parade.street, parade.now(), arc)
}

// A favor that would land a little past someone's feet goes by at the height of their hands.
pub fn landing_past(parade: Parade, person: Int, meters: F64, arc: Arc) -> Throw {
  feet = parade.crowd[person].position
  landing_on(parade, feet + aim_for(parade, feet).with_length(meters), arc)
}

// The first news of this kind that's still to come, if nothing more is thrown.
fn foresee(take parade: Parade, is_wanted: fn(News) -> Bool) -> News? {
  while parade.basket.fates.has(:in_air) {
    heard = parade.news.size
    parade.tick()
    if parade.news[heard..].first_where(is_wanted) is some(news) { return news }
  }

  none
}

// Who would get this throw, if it were made now.
pub fn taker_of(take parade: Parade, throw: Throw) -> Int? {
  favor = parade.basket.thrown
  if not parade.throw(throw) { return none }
  match (try foresee(parade, news => news.favor == favor)).outcome {
    :pleased(person) | :repeat(person) => person
    :dropped => none
  }
}

// Whether someone who has no favor yet will get one, if nothing more is thrown.
pub fn is_about_to_get_one(parade: Parade, person: Int) -> Bool {
  foresee(parade, news => news.outcome == :pleased(person)) is not none
}

// Whether each favor in the air will please its own catcher, if nothing more is thrown. The
// catchers are listed by their favors' numbers.
pub fn will_please(parade: Parade, catchers: [Int]) -> Bool {
  foresee(parade, news => news.outcome != :pleased(catchers[news.favor])) is none
}
