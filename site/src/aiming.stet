// Setting a throw, while the ride is paused.
import ./flight { Arc, Throw, longest_throw }
import ./game
import ./ride
import ./sound
import ./throws
import ./vector { Vector }

pub var plan = Throw { aim: Vector {}, arc: :toss }

// The pin starts at the nearest person who is still hoping, with no allowance for drift.
pub fn start() {
  if not game.pause() { return }
  if ride.parade.nearest_hopeful() is some(person) { pin_at(ride.parade.crowd[person].position) }
}

pub fn pin_at(spot: Vector) { set_aim(throws.aim_for(ride.parade, spot)) }

pub fn nudge(step: Vector) { set_aim(@plan.aim + step) }

fn set_aim(aim: Vector) {
  if game.phase == :aiming { @plan.aim = aim.on_ground().limited_to(longest_throw) }
}

pub fn choose_arc(arc: Arc) { @plan.arc = arc }

pub fn throw() {
  if game.phase != :aiming or not ride.throw(@plan) { return }
  game.ride_on()
  sound.throw()
}
