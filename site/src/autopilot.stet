// The seamstress who rides behind the menu. She aims well, but has never heard of decoys.
import ./flight { Arc, Throw }
import ./parade { Parade }

const ticks_between_throws = 130

pub fn steer(edit parade: Parade) {
  if parade.ticks % ticks_between_throws != 0 { return }
  target = parade.crowd[parade.nearest_hopeful() else return].position
  from_hand = target - parade.street.hand_at(parade.now()).on_ground()
  if from_hand.length() > 8.0 { return }

  arc = if parade.basket.thrown % 3 == 0 { Arc.lob } else { Arc.toss }
  beyond = target + from_hand.with_length(0.5)
  _ = parade.throw(Throw.landing_on(beyond, parade.street, parade.now(), arc))
}
