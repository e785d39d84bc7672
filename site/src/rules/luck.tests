// So many misses in line-ups of four and of three, of which `hits` landed on her version.
fn misses_of(fours: Int, threes: Int, hits: Int) -> List<Miss> {
  List.filled_by(fours + threes, i => {
    Miss { lineup_size: if i < fours { 4 } else { 3 }, is_her_version: i < hits }
  })
}

expect tenths_by_luck(misses_of(1, 0, 0)) == 3
expect tenths_by_luck(misses_of(2, 0, 2)) == 7
expect tenths_by_luck(misses_of(2, 1, 3)) == 12
expect tenths_by_luck(misses_of(3, 1, 3)) == 15

expect not is_beyond_luck([])
expect not is_beyond_luck(misses_of(2, 0, 2))  // 1 in 9
expect not is_beyond_luck(misses_of(2, 1, 3))  // 1 in 18
expect is_beyond_luck(misses_of(3, 0, 3))      // 1 in 27
expect not is_beyond_luck(misses_of(3, 1, 3))  // 4 in 27

test "over 4,000 misses, one more pick of her version takes the chance from 5.13% to 4.79%" {
  hits = each(0, 1_550, 1_551, 4_000)
  expect is_beyond_luck(misses_of(3_000, 1_000, hits)) == (hits >= 1_551)
}

// A slow model, which works out the chance of each number of hits one miss at a time.
fn chances(misses: [Miss]) -> List<F64> {
  var so_far: List<F64> = [1.0]
  for miss in misses {
    hit = if miss.lineup_size == 3 { 1.0 / 2.0 } else { 1.0 / 3.0 }
    var next = List.filled(so_far.size + 1, 0.0)
    for hits, chance in so_far {
      next[hits] += chance * (1.0 - hit)
      next[hits + 1] += chance * hit
    }

    so_far = next
  }

  so_far
}

test "every record of up to 20 misses of each kind agrees with a slow model" {
  for fours in 0..=20 {
    for threes in 0..=20 {
      model = chances(misses_of(fours, threes, 0))
      var chance = 0.0
      for hits in reverse 0..model.size {
        chance += model[hits]
        expect is_beyond_luck(misses_of(fours, threes, hits)) == (chance < 0.05)
      }
    }
  }
}
