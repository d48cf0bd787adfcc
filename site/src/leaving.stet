// The question that's asked before a ride's throws are lost.
import router
import widgets/dialog
import ./game
import ./ride

live has_throws_to_lose = game.phase is :riding | :aiming and ride.parade.basket.thrown > 0

pub live is_asking = leave.running

task guard_the_ride {
  run while @has_throws_to_lose

  await router.ask_before_leaving("Leave the parade? This ride's score won't be kept.")
}

pub action leave() {
  skip if running

  if not @has_throws_to_lose or await confirm_leaving() { game.show_menu() }
}

fn confirm_leaving() -> Bool {
  detail = "This ride's score won't be kept."
  await dialog.confirm("Leave the parade?", detail: detail, accept: "Leave", decline: "Stay")
}
