// The seamstress who rides behind the menu. She aims well, but has never heard of decoys.
import ./flight { Arc }
import ./parade { Parade }
import ./throws

const ticks_between_throws = 130

// In meters: how far off someone can be for her to try, and how far past their feet she throws.
const range = 8.0
const just_past = 0.5

pub fn steer(edit parade: Parade) {
  if parade.ticks % ticks_between_throws != 0 { return }
  person = parade.nearest_hopeful() else return
  if throws.under_hand(parade).distance_to(parade.crowd[person].position) > range { return }

  arc = if parade.basket.thrown % 3 == 0 { Arc.lob } else { Arc.toss }
  _ = parade.throw(throws.landing_past(parade, person, just_past, arc))
}
