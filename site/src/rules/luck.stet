// Compares how often a witness's misses landed on the bystander's version with what luck would do.
import big { Integer }

pub type LineupSize = Int where 3 <= it <= 4

// A wrong pick, guessed or sworn, on a detail that she changed.
pub data Miss { lineup_size: LineupSize, is_her_version: Bool }

pub fn her_version_count(misses: [Miss]) -> Int { misses.count(miss => miss.is_her_version) }

// How many times luck would pick her version, on average, to the nearest tenth.
pub fn tenths_by_luck(misses: [Miss]) -> Int {
  spec sixths = misses.sum(miss => 6 / (miss.lineup_size - 1))
  claim -3 < 6 * result - 10 * sixths < 3

  fours = misses.count(miss => miss.lineup_size == 4)
  threes = misses.size - fours
  (20 * fours + 30 * threes + 3) / 6
}

// Luck picks one of the wrong choices at each miss, and every way of doing that is equally likely.
// This counts the ways that pick her version at least so many times.
pub spec fn ways(misses: [Miss], at_least: Int) -> Int {
  last = misses.last() else return if at_least <= 0 { 1 } else { 0 }
  earlier = misses[..misses.size - 1]

  // One choice is the truth, and one is hers.
  other_choices = last.lineup_size - 2
  ways(earlier, at_least - 1) + other_choices * ways(earlier, at_least)
}

// Whether luck would pick her version this often, or more, less than 1 time in 20.
pub fn is_beyond_luck(misses: [Miss]) -> Bool {
  claim result == (20 * ways(misses, misses.count(miss => miss.is_her_version)) < ways(misses, 0))

  fours = misses.count(miss => miss.lineup_size == 4)
  threes = misses.size - fours
  all_ways = Integer.from_int(3).pow(fours).mul(Integer.from_int(2).pow(threes))

  // This takes away the ways with no hits, then those with exactly one, and so on. Those are the
  // coefficients of (2 + x)^fours (1 + x)^threes, and each follows from the two before it.
  var remaining = all_ways
  var previous = Integer.from_int(0), current = Integer.from_int(2).pow(fours)
  for hits in 0..her_version_count(misses) {
    remaining = remaining.sub(current)
    multiple =
      current.mul_int(fours + 2 * threes - 3 * hits).add(previous.mul_int(misses.size - hits + 1))
    division =
      multiple.div_rem_floor(Integer.from_int(2 * (hits + 1))) else panic("the divisor is positive")
    previous = replace(edit current, division.quotient)
  }

  remaining.mul_int(20).compare(all_ways) < 0
}
