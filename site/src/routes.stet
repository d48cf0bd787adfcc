// Every street that can be ridden: four that have names, and 999 that have numbers.
import ./named { Named }
import ./numbered { Number, level_of }
import ./parade { Parade }
import ./spectator { Build, Spectator }
import ./street { Street }

pub type Route = named(Named) | numbered(Number)

// `along` is measured from the start of the street, and `side` from its middle, toward the viewer.
pub data Place { name: Text, build: Build, along: F64, side: F64 }

pub fn Place.spectator(self, street: Street) -> Spectator {
  Spectator(@name, @build, street.pose_at(@along).offset(right: @side))
}

pub fn Route.title(self) -> Text {
  match self {
    :named(named) => named.title
    :numbered(number) => "Street {number}"
  }
}

pub fn Route.blurb(self) -> Text {
  match self {
    :named(named) => named.blurb
    :numbered(number) => numbered.blurb(number)
  }
}

// How much of a flight the aiming guide shows, from 0 to 1.
pub fn Route.thread(self) -> F64 {
  match self {
    :named(named) => named.thread
    :numbered(number) => level_of(number).thread
  }
}

pub fn Route.favors(self) -> Size {
  // These are the README's figures, so a slip in the table of levels can't move them too.
  claim match self {
    :named(_) => true
    :numbered(1..=99) => 12 <= @crowd_size() <= 16 and result == @crowd_size() + 3
    :numbered(100..=499) => 17 <= @crowd_size() <= 22 and result == @crowd_size() + 2
    :numbered(_) => 23 <= @crowd_size() <= 29 and result == @crowd_size() + 1
  }

  match self {
    :named(named) => named.favors
    :numbered(number) => numbered.crowd_size(number) + level_of(number).spare
  }
}

pub fn Route.crowd_size(self) -> Size {
  match self {
    :named(named) => named.places().size
    :numbered(number) => numbered.crowd_size(number)
  }
}

// Everyone on the street, in the order that the float passes them.
pub fn Route.places(self) -> List<Place> {
  match self {
    :named(named) => named.places()
    :numbered(number) => numbered.places(number)
  }
}

pub fn Route.street(self) -> Street {
  match self {
    :named(named) => named.street()
    :numbered(number) => numbered.road(number)
  }
}

pub fn Route.parade(self) -> Parade {
  street = @street()
  Parade(street, @places().map(place => place.spectator(street)), @favors())
}

// Its place among all the streets, from 0.
pub fn Route.index(self) -> Int {
  match self {
    :named(named) => Int(named)
    :numbered(number) => Named.all.size + number - 1
  }
}

pub fn Route.next(self) -> Route? {
  match self {
    :named(named) => Named.all.get(Int(named) + 1).map(it => Route.named(it)) else :numbered(1)
    :numbered(number) => :numbered(try Number.of(number + 1))
  }
}
