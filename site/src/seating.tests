import ./helpers { all_routes }

test "everyone is in the picture once, inside its edges, and hides nobody" {
  route = each(all_routes)
  crowd = route.parade().crowd
  seating = arrange(crowd)
  expect seating.seats.map(seat => seat.person).sorted() == List.filled_by(crowd.size, i => i)
  for seat in seating.seats {
    top = seat.feet.y - crowd[seat.person].build.height()
    expect 1.0 < seat.feet.x < seating.size.x - 1.0 and top > header
    for other in seating.seats {
      is_behind = (other.feet.x - seat.feet.x).abs() < 1.6 and top < other.feet.y <= seat.feet.y
      expect other.person == seat.person or not is_behind
    }
  }
}
