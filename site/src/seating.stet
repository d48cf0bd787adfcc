// Where everyone stands for the crowd picture: in rows, with the tall people at the back for once.
import ./camera { Flat }
import ./spectator { Spectator }

const elbow_room = 1.85

// The room above the back row for the title, below the front one for the favors that nobody got,
// and under each row for its names.
const header = 1.8
const footer = 2.3
pub const step_height = 0.5

pub data Seat { person: Int, feet: Flat }

// `steps` has the level that each row stands on.
pub data Seating { seats: List<Seat>, steps: List<F64>, size: Flat }

pub fn arrange(crowd: [Spectator]) -> Seating {
  tallest_first = List.filled_by(crowd.size, i => i).sorted_by(i => -crowd[i].build.height())
  per_row = max(crowd.size.ceil_div(if crowd.size > 18 { 3 } else { 2 }), 1)
  width = max(F64(per_row) * elbow_room + 2.0, 13.0)

  var seats = List<Seat>(), steps = List<F64>(), level = header
  for row in tallest_first.chunks(per_row) {
    level += crowd[row[0]].build.height() + 0.22
    steps.push(level)
    for rank, person in row {
      seats.push(Seat { person, feet: Flat { x: width / 2.0 + offset(rank, row.size), y: level } })
    }

    level += step_height
  }

  Seating { seats, steps, size: Flat { x: width, y: level + footer } }
}

// The tallest of a row stands in its middle, and the rest go to either side in turn.
fn offset(rank: Int, row_size: Int) -> F64 {
  slot = if rank % 2 == 0 { -rank / 2 } else { (rank + 1) / 2 }
  (F64(slot) - (if row_size % 2 == 0 { 0.5 } else { 0.0 })) * elbow_room
}
