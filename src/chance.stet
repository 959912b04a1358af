// Fisher's exact test. Chances are natural logarithms, since a strong clue's is too small for an
// F64.

// Of `total` kits, `members` are in some group and `matches` fit some pattern. `hits` are both.
pub data Overlap { total: Size, members: Size, matches: Size, hits: Size }
  where hits <= members <= total, hits <= matches, matches - hits <= total - members

// Whether the pattern picks out more of the group than a blind draw would on average.
pub fn Overlap.is_above_average(self) -> Bool { @hits * @total > @matches * @members }

// Whether the pattern fits the whole group and no other kit.
pub fn Overlap.is_perfect(self) -> Bool { @hits == @members and @hits == @matches }

// The chance that a blind draw of `matches` kits has exactly this many hits.
pub fn Overlap.ln_chance_of_exactly(self) -> F64 {
  ln_choose(@members, @hits)
    + ln_choose(@total - @members, @matches - @hits)
    - ln_choose(@total, @matches)
}

// The chance that it has this many or more.
pub fn Overlap.ln_chance_of_at_least(self) -> F64 {
  require @is_above_average()  // So the terms only shrink.

  var term = 1.0, sum = 1.0
  for hits in @hits..min(@members, @matches) {
    others_left = @total - @members - (@matches - hits)
    term *= F64(@members - hits) * F64(@matches - hits) / (F64(hits + 1) * F64(others_left + 1))
    sum += term
    if term < sum * F64.epsilon() { break }
  }

  @ln_chance_of_exactly() + sum.ln()
}

fn ln_choose(n: Int, k: Int) -> F64 { ln_factorial(n) - ln_factorial(k) - ln_factorial(n - k) }

fn ln_factorial(n: Int) -> F64 { F64(n + 1).ln_gamma() }
