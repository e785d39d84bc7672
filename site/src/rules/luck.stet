// Compares how often a witness's misses landed on the bystander's version with what luck would do.
import big { Integer }

pub type LineupSize = Int where 3 <= it <= 4

// A wrong pick, guessed or sworn, on a detail that she changed.
pub data Miss { lineup_size: LineupSize, is_her_version: Bool }

pub fn her_version_count(misses: [Miss]) -> Int { misses.count(miss => miss.is_her_version) }

// How many times luck would pick her version, on average, to the nearest tenth.
pub fn tenths_by_luck(misses: [Miss]) -> Int {
  spec sixths = misses.sum(miss => 6 / (miss.lineup_size - 1))
  claim -3 < 6 * result - 10 * sixths < 3

  fours = misses.count(miss => miss.lineup_size == 4)
  threes = misses.size - fours
  (20 * fours + 30 * threes + 3) / 6
}

// Luck picks one of the wrong choices at each miss, and every way of doing that is equally likely.
// This counts the ways that pick her version at least so many times.
pub spec fn ways(misses: [Miss], at_least: Int) -> Int {
  last = misses.last() else return if at_least <= 0 { 1 } else { 0 }
  earlier = misses[..misses.size - 1]

  // One choice is the truth, and one is hers.
  other_choices = last.lineup_size - 2
  ways(earlier, at_least - 1) + other_choices * ways(earlier, at_least)
}

// Whether luck would pick her version this often, or more, less than 1 time in 20.
pub fn is_beyond_luck(misses: [Miss]) -> Bool {
  claim result == (20 * ways(misses, misses.count(miss => miss.is_her_version)) < ways(misses, 0))

  fours = misses.count(miss => miss.lineup_size == 4)
  threes = misses.size - fours
  all_ways = Integer.from_int(3).pow(fours).mul(Integer.from_int(2).pow(threes))
  proof counts_every_way(misses, 0)
  proof counts_ways_with_no_hits(misses)

  // This takes away the ways with no hits, then those with exactly one, and so on. Those are the
  // coefficients of (2 + x)^fours (1 + x)^threes, and each follows from the two before it.
  var remaining = all_ways
  var previous = Integer.from_int(0), current = Integer.from_int(2).pow(fours)
  for hits in 0..her_version_count(misses) {
    invariant remaining.value() == ways(misses, hits)
    invariant current.value() == exact_ways(misses, hits)
    invariant previous.value() == exact_ways(misses, hits - 1)

    proof follows_from_the_two_before(misses, hits)

    remaining = remaining.sub(current)
    multiple =
      current.mul_int(fours + 2 * threes - 3 * hits).add(previous.mul_int(misses.size - hits + 1))
    division =
      multiple.div_rem_floor(Integer.from_int(2 * (hits + 1))) else panic("the divisor is positive")
    previous = replace(edit current, division.quotient)
  }

  remaining.mul_int(20).compare(all_ways) < 0
}

spec fn exact_ways(misses: [Miss], hits: Int) -> Int { ways(misses, hits) - ways(misses, hits + 1) }

spec fn in_lineups_of(size: Int, misses: [Miss]) -> Int {
  misses.count(miss => miss.lineup_size == size)
}

proof fn counts_every_way(misses: [Miss], at_least: Int) {
  require at_least <= 0
  claim ways(misses, at_least)
    == big.power(3, in_lineups_of(4, misses)) * big.power(2, in_lineups_of(3, misses))

  if misses.size > 0 {
    counts_every_way(misses[..misses.size - 1], at_least)
    counts_every_way(misses[..misses.size - 1], at_least - 1)
  }
}

proof fn counts_ways_with_no_hits(misses: [Miss]) {
  claim exact_ways(misses, 0) == big.power(2, in_lineups_of(4, misses))
  claim exact_ways(misses, -1) == 0

  counts_every_way(misses, 0)
  counts_every_way(misses, -1)
  if misses.size > 0 { counts_ways_with_no_hits(misses[..misses.size - 1]) }
}

proof fn follows_from_the_two_before(misses: [Miss], hits: Int) {
  claim 2 * (hits + 1) * exact_ways(misses, hits + 1)
    == (in_lineups_of(4, misses) + 2 * in_lineups_of(3, misses) - 3 * hits) * exact_ways(
      misses, hits,
    ) + (misses.size - hits + 1) * exact_ways(misses, hits - 1)

  if misses.size > 0 {
    follows_from_the_two_before(misses[..misses.size - 1], hits)
    follows_from_the_two_before(misses[..misses.size - 1], hits - 1)
  }
}
