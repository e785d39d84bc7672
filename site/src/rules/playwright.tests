fn play_for(bill: Bill, seed: Int) -> Play {
  var rng = random.new(seed)
  write(bill, edit rng)
}

table beat_counts(bill: Bill) -> (Int, Int) {
  :matinee => (11, 1)
  :evening => (14, 1)
  :gala    => (15, 2)
}

test "every farce has a theft, a hiding place and a blackout, and the crocodile wins" (
  bill: Bill,
  seed: Int,
) {
  play = play_for(bill, seed)
  lit = play.beats.filter(beat => beat.is_lit).map(beat => beat.event)
  expect (lit.size, play.beats.size - lit.size) == beat_counts(bill)
  expect lit.count(event => event is :steal(_, _)) == 1
  expect lit.count(event => event is :toss(_, _, _)) == 1
  expect lit.count(event => event is :hide(_, _)) == 1
  expect lit.last() is some(:chomp(_, _))
  expect play.stage().place_of(:sausages) == :crocodile
  expect Set.of(play.cast).size == 4 and play.cast.all(puppet => play.stage().shows(puppet))
}

test "a seed always gives the same farce, and different seeds give different ones" {
  expect play_for(:evening, 7) == play_for(:evening, 7)
  scripts = List.filled_by(50, seed => play_for(:matinee, seed).beats.map(beat => beat.event))
  expect Set.of(scripts).size == 50
}
