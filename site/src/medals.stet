// The rosette that a score earns.

pub table Medal | label: Str       | verdict: Str {
  no_medal      | "No rosette"     | "A lot of empty hands. The float goes round again!"
  bronze        | "Bronze rosette" | "Half the street or more went home happy."
  silver        | "Silver rosette" | "Only a few were left out."
  gold          | "Gold rosette"   | "Nobody went home empty-handed!"
}

pub fn medal_for(score: Size, crowd_size: Size) -> Medal {
  claim (result == :gold) == (score >= crowd_size)
  claim (result is :silver | :gold) == (100 * score >= 75 * crowd_size)
  claim (result != :no_medal) == (100 * score >= 50 * crowd_size)

  if score >= crowd_size { return :gold }
  if 4 * score >= 3 * crowd_size { return :silver }
  if 2 * score >= crowd_size { :bronze } else { :no_medal }
}

expect [5, 6, 8, 9, 11, 12].map(score => medal_for(score, 12))
  == [:no_medal, :bronze, :bronze, :silver, :silver, :gold]
