// Where each person's name goes on the street, while a throw is being set.
import ./camera { Flat, flatten }
import ./spectator { Spectator }

// How far a tag may slide along, as parts of its width.
const slides = [0.0, -0.1, 0.1, -0.2, 0.2, -0.3, 0.3, -0.4, 0.4]

// The room that something takes up on the picture.
pub data Area { center: Flat, size: Flat }

fn Area.overlaps(self, other: Area) -> Bool {
  (@center.x - other.center.x).abs() < (@size.x + other.size.x) / 2.0
    and (@center.y - other.center.y).abs() < (@size.y + other.size.y) / 2.0
}

// The height of a name's letters, which stay large enough to read on a phone. `scale` is in pixels
// a meter.
pub fn letter_size(scale: F64) -> F64 { max(0.23, 9.5 / scale) }

fn body_of(spectator: Spectator) -> Area {
  size = Flat { x: 0.52, y: spectator.build.height() }
  Area { center: flatten(spectator.position) - Flat { y: size.y / 2.0 }, size }
}

// Finds a place for each person's tag, given the size of each.
pub fn arrange(crowd: [Spectator], sizes: [Flat]) -> List<Area> {
  require sizes.size == crowd.size
  claim result.size == crowd.size
  claim every person, tag in result { identical(tag.size, sizes[person]) }

  // No name covers another, or hides anybody.
  claim every person, tag in result {
    every other in 0..person { not tag.overlaps(result[other]) }
  }

  claim every tag in result {
    every spectator in crowd { not tag.overlaps(body_of(spectator)) }
  }

  var tags = List<Area>()
  for person, spectator in crowd { tags.push(place(spectator, sizes[person], crowd, tags)) }
  tags
}

// A name goes under its owner's feet, or over their head if someone is just in front of them. If
// that spot is taken, it slides along or changes ends, and only as a last resort moves further out.
fn place(spectator: Spectator, size: Flat, crowd: [Spectator], placed: [Area]) -> Area {
  feet = flatten(spectator.position)
  in_front = crowd.first_where(other => {
    gap = other.position - spectator.position
    gap.x.abs() < 1.3 and 0.0 < gap.y < 2.5
  })

  lean = in_front.map(other => (feet.x - other.position.x).sign() * 0.3) else 0.0
  var reach = size.y / 2.0 + 0.01
  loop {
    under = feet + Flat { y: max(reach, 0.4) }
    over = feet + Flat { x: lean, y: -spectator.build.height() - max(reach, 0.25) }
    for slide in slides {
      for spot in if in_front is none { [under, over] } else { [over, under] } {
        tag = Area { center: spot + Flat { x: slide * size.x }, size }
        if is_free(tag, crowd, placed) { return tag }
      }
    }

    reach += size.y
  }
}

fn is_free(tag: Area, crowd: [Spectator], placed: [Area]) -> Bool {
  not placed.any(other => tag.overlaps(other))
    and not crowd.any(spectator => tag.overlaps(body_of(spectator)))
}
