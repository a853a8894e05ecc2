// Goes through every possible run of random numbers, for the tests that work out exact odds.

data Draw { number: Int, limit: Int }

// The numbers for one call. Once they're used up, it goes on with zeros.
pub type Run { draws: List<Draw> = [], used: Int = 0 }

pub fn Run.new() -> Run { Run {} }

pub fn Run.below(edit self, limit: Int) -> Int {
  // An attempt that tried again after a rejection would go on for ever.
  expect @used < 100
  if @used == @draws.size { @draws.push(Draw { number: 0, limit }) }
  @used += 1
  @draws[@used - 1].number
}

pub fn Run.chance(self) -> F64 {
  var chance = 1.0
  for draw in @draws { chance /= F64(draw.limit) }
  chance
}

// Moves on to the next run, as an odometer does. Returns false after the last one.
pub fn Run.advance(edit self) -> Bool {
  @used = 0
  while @draws.pop() is some(last) {
    if last.number + 1 < last.limit {
      @draws.push(Draw { ..last, number: last.number + 1 })
      return true
    }
  }

  false
}
