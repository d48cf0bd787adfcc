// Who guards whom. A guard is always a top hat whose place is near their ward's. The caption, the
// seamstress and the table of numbered streets each ask more than that, and each for its own
// reason.
import ./parade { Parade }
import ./routes { Place }
import ./spectator { Spectator }

// How far apart their places can be, in meters, for the guard to take what's thrown to the ward.
const grabbing_distance = 2.5

// The table promises its guards within 2 m, and this keeps clear of that edge.
const table_distance = 1.95

fn is_hat_within(meters: F64, guard: Spectator, ward: Spectator) -> Bool {
  guard.build.is_greedy() and guard.home.distance_to(ward.home) < meters
}

// Those whom the caption may warn of. It speaks of a throw that's made now, so it asks for a free
// hand, and takes in a top hat on any side of the child.
pub fn guards_of(parade: Parade, child: Int) -> List<Int> {
  parade.everyone().filter(guard => {
    is_hat_within(grabbing_distance, parade.crowd[guard], parade.crowd[child])
      and parade.basket.has_free_hand(guard)
  })
}

// Whether the seamstress tries a decoy. She has to please everyone, so deck chairs count as well as
// children, but only if the top hat stands between them and the road.
pub fn calls_for_decoy(crowd: [Spectator], places: [Place], guard: Int, ward: Int) -> Bool {
  crowd[ward].build is :child | :seated
    and places[ward].side.abs() > places[guard].side.abs()
    and is_hat_within(grabbing_distance, crowd[guard], crowd[ward])
}

// Whether this is one of the guarded children that the table promises. Stilts have a column of
// their own there, so they're left out. It needn't ask who is further back, since in every party
// the children are. A change here changes the numbered streets.
pub fn counts_for_table(guard: Spectator, ward: Spectator) -> Bool {
  guard.build == :tall and ward.build == :child and is_hat_within(table_distance, guard, ward)
}
