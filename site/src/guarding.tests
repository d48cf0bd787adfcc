import ./spectator { Build }
import ./street { Street, Stretch }

const avenue = Street { stretches: [Stretch { length: 20.0 }], speed: 2.0 }

// Who takes the first of two people to guard the second, who stands this much further back.
fn who_counts(guard: Build, ward: Build, behind: F64) -> Text {
  places = [
    Place { name: "Guard", build: guard, along: 10.0, side: 6.0 },
    Place { name: "Ward", build: ward, along: 10.0, side: 6.0 + behind },
  ]

  parade = Parade(avenue, places.map(place => place.spectator(avenue)), 2)
  var who = List<Text>()
  if parade.children().any(child => guards_of(parade, child) == [0]) { who.push("caption") }
  if calls_for_decoy(parade.crowd, places, 0, 1) { who.push("seamstress") }
  if counts_for_table(parade.crowd[0], parade.crowd[1]) { who.push("table") }
  who.join(", ")
}

test who_counts {
  :tall, :child, 1.9   => "caption, seamstress, table"
  :tall, :child, 2.0   => "caption, seamstress"
  :tall, :child, 2.4   => "caption, seamstress"
  :tall, :child, 2.5   => ""
  :tall, :child, -2.0  => "caption"
  :stilts, :child, 1.2 => "caption, seamstress"
  :tall, :seated, 1.2  => "seamstress"
  :tall, :grown, 1.2   => ""
  :grown, :child, 1.2  => ""
}
