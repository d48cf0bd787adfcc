// Where every favor is, and the score that follows from that. Favors and people are known here only
// by their numbers.

pub type Fate = in_basket | in_air | caught(person: Int) | dropped

pub type Basket {
  pub readonly fates: List<Fate>,
  // Favors leave in order, so this is also the number of the next one.
  pub readonly thrown: Size,
  pleased: Set<Int>,
}
  // Nobody holds more than two.
  claim every person: Int { @fates.count(fate => fate == :caught(person)) <= 2 }
  // The people who count toward the score are exactly those who hold something.
  claim every person: Int {
    @pleased.has(person) == (@fates.count(fate => fate == :caught(person)) > 0)
  }
  claim @thrown <= @fates.size
  claim every favor, fate in @fates { (fate == :in_basket) == (favor >= @thrown) }

pub fn Basket.new(size: Size) -> Basket {
  claim result.fates.size == size and result.thrown == 0 and result.score() == 0

  Basket { fates: List.filled(size, Fate.in_basket), thrown: 0, pleased: Set() }
}

pub fn Basket.held_count(self, person: Int) -> Size {
  claim result <= 2 and result == @favors(:caught(person)).size

  @fates.count(fate => fate == :caught(person))
}

pub fn Basket.has_free_hand(self, person: Int) -> Bool { @held_count(person) < 2 }

pub fn Basket.is_pleased(self, person: Int) -> Bool {
  claim result == (@held_count(person) > 0)

  @pleased.has(person)
}

// The number of different people who hold a favor.
pub fn Basket.score(self) -> Size { @pleased.size }

pub fn Basket.is_empty(self) -> Bool { @thrown == @fates.size }

// The numbers of the favors that have met this fate.
pub fn Basket.favors(self, fate: Fate) -> List<Int> {
  claim result == range_list(0, @fates.size).filter(favor => @fates[favor] == fate)
  claim result.size == @fates.count(other => other == fate)
  claim every favor: Int { result.has(favor) == (@fates.get(favor) == some(fate)) }

  var found = List<Int>()
  for favor, other in @fates {
    if other == fate { found.push(favor) }
  }

  found
}

pub data Tally { in_basket: Size, in_air: Size, caught: Size, dropped: Size }

pub fn Basket.tally(self) -> Tally {
  // No favor goes missing, and none is counted twice.
  claim result.in_basket + result.in_air + result.caught + result.dropped == @fates.size
  claim result.in_basket == @favors(:in_basket).size
  claim result.in_air == @favors(:in_air).size
  claim result.dropped == @favors(:dropped).size

  Tally {
    in_basket: @fates.count(fate => fate == :in_basket),
    in_air: @fates.count(fate => fate == :in_air),
    caught: @fates.count(fate => fate is :caught(_)),
    dropped: @fates.count(fate => fate == :dropped),
  }
}

pub fn Basket.throw_next(edit self) {
  proved require not @is_empty()
  claim @thrown == old @thrown + 1 and @score() == old @score()
  claim changes_only(old @fates, @fates, old @thrown, :in_air)

  @fates[@thrown] = :in_air
  @thrown += 1
}

pub fn Basket.give(edit self, favor: Int, person: Int) {
  proved require @fates.get(favor) == some(Fate.in_air) and @has_free_hand(person)
  claim changes_only(old @fates, @fates, favor, :caught(person)) and @thrown == old @thrown

  // A person's first favor is worth a point, and their second is worth nothing.
  claim @score() == old @score() + (if old @held_count(person) == 0 { 1 } else { 0 })

  @fates[favor] = :caught(person)
  @pleased.add(person)
}

pub fn Basket.drop(edit self, favor: Int) {
  proved require @fates.get(favor) == some(Fate.in_air)
  claim changes_only(old @fates, @fates, favor, :dropped) and @thrown == old @thrown
  claim @score() == old @score()

  @fates[favor] = :dropped
}

spec fn changes_only(before: [Fate], after: [Fate], favor: Int, fate: Fate) -> Bool {
  after.size == before.size and every i in 0..after.size {
    after[i] == (if i == favor { fate } else { before[i] })
  }
}
