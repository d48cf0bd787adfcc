import ./street { bump_length }

test read_number {
  "1"                          => 1
  "999"                        => 999
  " 007 "                      => 7
  "\t42\u{a0}"                 => 42
  "00000000000000000000000012" => 12
  ""                           => none
  " "                          => none
  "0"                          => none
  "1000"                       => none
  "18446744073709551617"       => none
  "2.5"                        => none
  "-3"                         => none
  "+3"                         => none
  "1e2"                        => none
  "1 2"                        => none
  "1_2"                        => none
  "abc"                        => none
}

test "every road fits its row of the table, lasts 25 to 45 seconds and bends both ways" {
  for number in 1..=999 {
    street = road(number)
    match number {
      1..=99 => expect street.speed == 2.0 and street.bumps.is_empty()
      100..=499 => expect street.speed == 2.5 and street.bumps.size >= 4
      else => expect street.speed == 3.0 and street.bumps.size >= 6
    }

    expect 25.0 <= street.length() / street.speed <= 45.0
    expect street.stretches.all(stretch => stretch.length >= 4.0)
    expect street.stretches.any(stretch => stretch.degrees >= 8.0)
    expect street.stretches.any(stretch => stretch.degrees <= -8.0)

    // Bumps that overlapped would make the float jump.
    for i, top in street.bumps {
      expect bump_length < top < street.length() - bump_length
      expect i == 0 or top - street.bumps[i - 1] > bump_length
    }
  }
}

test "no two numbers share a road, even with its bumps left out" {
  shapes = List.filled_by(999, i => {
    road(i + 1).stretches.map(stretch => "{stretch.length} {stretch.degrees}").join(", ")
  })

  expect Set.of(shapes).size == 999
}
