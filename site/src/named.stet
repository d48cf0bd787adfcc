// The four named streets, and who is waiting on each.
import ./routes { Place }
import ./spectator { Build }
import ./street { Street, Stretch }

// `thread` is how much of a flight the aiming guide shows, from 0 to 1.
pub table Named | title: Str     | favors: Size | thread: F64 | blurb: Str {
  thimble_lane  | "Thimble Lane" | 15           | 1.0         | "Slow and nearly straight. Learn the drift, and your first decoy."
  bobbin_bend   | "Bobbin Bend"  | 21           | 0.7         | "The street winds, so the drift keeps changing direction."
  cobble_hill   | "Cobble Hill"  | 24           | 0.55        | "Every bump adds lift to a throw, or takes it away."
  grand_parade  | "Grand Parade" | 30           | 0.4         | "Fast, crowded and on stilts, with one favor to spare."
}

// Later streets show less.
claim every earlier: Named {
  every later: Named {
    if Int(earlier) < Int(later) { later.thread < earlier.thread }
  }
}

fn straight(length: F64) -> Stretch { Stretch { length } }
fn bend(length: F64, degrees: F64) -> Stretch { Stretch { length, degrees } }

pub fn Named.street(self) -> Street {
  match self {
    :thimble_lane => Street {
      stretches: [
        straight(22.0), bend(10.0, -14.0), bend(14.0, 22.0), bend(8.0, -8.0), straight(6.0),
      ],
      speed: 1.9,
    }
    :bobbin_bend => Street {
      stretches: [
        straight(6.0), bend(10.0, 38.0), bend(19.0, -78.0), bend(19.0, 78.0), bend(10.0, -38.0),
        straight(8.0),
      ],
      speed: 2.3,
    }
    :cobble_hill => Street {
      stretches: [
        straight(14.0), bend(10.0, -22.0), straight(18.0), bend(14.0, 34.0), straight(12.0),
        bend(8.0, -12.0),
      ],
      bumps: [9.0, 12.0, 21.0, 24.0, 27.0, 35.0, 38.0, 47.0, 50.0, 53.0, 62.0, 65.0],
      speed: 2.6,
    }
    :grand_parade => Street {
      stretches: [
        straight(12.0), bend(10.0, -34.0), bend(18.0, 68.0), straight(8.0), bend(18.0, -66.0),
        bend(10.0, 32.0), straight(22.0),
      ],
      bumps: [20.0, 33.0, 36.0, 46.0, 60.0, 63.0, 79.0, 82.0, 85.0],
      speed: 3.0,
    }
  }
}

fn place(name: Str, build: Build, along: F64, side: F64) -> Place {
  Place { name, build, along, side }
}

// Everyone on the street, in the order that the float passes them.
pub fn Named.places(self) -> List<Place> {
  match self {
    :thimble_lane => [
      place("Robin", :grown, 9.0, -4.1),
      place("Pip", :child, 14.0, 4.0),
      place("Jules", :grown, 15.8, 4.3),
      place("Old Fen", :seated, 20.0, -4.5),
      place("Lofty Sam", :tall, 28.0, -3.9),
      place("Wren", :child, 29.1, -5.1),
      place("Noor", :grown, 36.0, 4.0),
      place("Bo", :child, 38.2, 4.3),
      place("Old Sidney", :seated, 41.0, -4.4),
      place("Big Alder", :tall, 46.0, 3.9),
      place("Kit", :child, 46.6, 5.1),
      place("Minnow", :child, 53.0, -4.3),
    ]
    :bobbin_bend => [
      place("Jude", :grown, 10.0, -4.1),
      place("Tam", :child, 12.5, 4.2),
      place("Olly", :child, 15.5, -4.4),
      place("Long Lou", :tall, 21.0, 3.9),
      place("Fig", :child, 21.6, 5.1),
      place("Old Marlo", :seated, 27.0, -4.4),
      place("Peanut", :child, 29.0, -4.2),
      place("Imani", :grown, 34.0, 4.0),
      place("Zuzu", :child, 34.8, 5.0),
      place("Otter", :child, 42.9, -5.0),
      place("Tall Quinn", :tall, 43.8, -3.9),
      place("Bean", :child, 44.7, -5.1),
      place("Old Chris", :seated, 48.0, 4.4),
      place("Yuki", :grown, 52.0, -4.2),
      place("Ash", :child, 56.0, 5.4),
      place("Devi", :grown, 58.5, 4.2),
      place("High Harper", :tall, 64.0, -3.9),
      place("Lumi", :child, 64.8, -5.1),
    ]
    :cobble_hill => [
      place("Remy", :grown, 11.0, 4.1),
      place("Dot", :child, 13.0, -4.4),
      place("Old Kerry", :seated, 15.5, -4.6),
      place("Ziggy", :child, 18.5, 4.4),
      place("Lanky Lee", :tall, 25.0, -3.9),
      place("Nico", :child, 26.3, -5.1),
      place("Sasha", :grown, 28.0, 4.2),
      place("Alex", :grown, 31.5, -4.3),
      place("Juno", :child, 36.4, 5.1),
      place("Steeple Jo", :tall, 37.3, 3.9),
      place("Mo", :child, 38.2, 5.0),
      place("Ola", :grown, 42.0, -4.1),
      place("Pickle", :child, 44.0, -4.4),
      place("Toni", :grown, 46.5, 4.2),
      place("Stilts Eli", :stilts, 51.0, -4.0),
      place("Sprout", :child, 51.9, -5.0),
      place("Old Pat", :seated, 55.0, 4.5),
      place("Sol", :child, 58.5, -4.5),
      place("Ari", :grown, 63.0, 4.0),
      place("Cricket", :child, 63.7, 5.1),
      place("Towering Val", :tall, 68.0, -3.9),
      place("Plum", :child, 68.8, -5.1),
    ]
    :grand_parade => [
      place("Kai", :grown, 11.0, -4.1),
      place("Tibby", :child, 13.0, 4.3),
      place("Nuri", :grown, 15.0, 4.2),
      place("Poppet", :child, 17.0, -4.4),
      place("Stilts Rio", :stilts, 22.0, 4.0),
      place("Moss", :child, 22.8, 5.1),
      place("Old Billie", :seated, 25.0, -4.5),
      place("Sky", :grown, 28.5, 4.2),
      place("Pepper", :child, 33.2, -5.1),
      place("Giant Jess", :tall, 34.0, -3.9),
      place("Sunny", :child, 34.9, -5.0),
      place("Amal", :grown, 38.0, 4.1),
      place("Acorn", :child, 41.5, -4.4),
      place("Beanpole Cam", :tall, 47.0, 3.9),
      place("Finch", :child, 48.0, 5.2),
      place("Maypole Max", :tall, 49.2, 3.9),
      place("Dara", :grown, 55.0, -4.0),
      place("Button", :child, 56.0, -5.0),
      place("Old Frankie", :seated, 62.0, 5.0),
      place("Skyward Shay", :tall, 62.9, 3.9),
      place("Lark", :child, 66.5, -4.3),
      place("Stilts Indy", :stilts, 72.0, -4.0),
      place("Clover", :child, 73.0, -5.1),
      place("Ren", :grown, 77.0, 4.1),
      place("Scout", :child, 81.0, 5.3),
      place("Old Ronnie", :seated, 83.5, -4.5),
      place("Teddy", :child, 88.2, -5.1),
      place("Mayor Morgan", :tall, 89.0, -3.9),
      place("Bee", :child, 89.9, -5.0),
    ]
  }
}
