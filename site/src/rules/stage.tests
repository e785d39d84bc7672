fn stage_after(events: [Event]) -> Stage {
  var stage = Stage()
  for event in events {
    if not stage.allows(event) { panic("the test's own script can't be performed") }
    stage = stage.after(event)
  }

  stage
}

// Punch has nothing, Judy has the sausages and the Clown has a fish.
const opening: List<Event> = [:bow(:punch), :deliver(:judy), :enter(:clown, :fish)]

test "the sausages go from the wings to the crocodile, one place at a time" {
  script: List<Event> = [
    :steal(:punch, :judy),
    :stash(:punch, :sausages, :starry),
    :fetch(:judy, :sausages, :starry),
    :toss(:judy, :punch, :sausages),
    :tug(:judy, :punch, :sausages),
    :chomp(:judy, :fez),
  ]
  places: List<Place> = [
    :hand(:judy), :hand(:punch), :inside(:starry), :hand(:judy), :hand(:punch), :hand(:judy),
    :crocodile,
  ]
  expect Stage().place_of(:sausages) == :wings
  for steps, place in places {
    stage = stage_after(opening + script[..steps])
    expect stage.place_of(:sausages) == place
    expect stage.place_of(:fish) == :hand(:clown)
  }
}

test "a puppet can't use a prop that's somewhere else" {
  stage = stage_after(opening)
  expect stage.allows(:wallop(:clown, :judy, :fish))
  expect not stage.allows(:wallop(:punch, :judy, :fish))
  expect not stage.allows(:give(:judy, :punch, :fish))
  expect not stage.allows(:fetch(:punch, :fish, :starry))
  expect not stage.allows(:enter(:doctor, :fish))
  expect not stage.allows(:chomp(:clown, :fez))
}

test "a prop can only be given to a free hand that's in view" {
  stage = stage_after(opening)
  expect stage.allows(:give(:clown, :punch, :fish))
  expect not stage.allows(:give(:clown, :judy, :fish))
  expect not stage.allows(:give(:clown, :doctor, :fish))
}

test "a puppet who's hiding fills the box, and can only spring out of it" {
  stage = stage_after(opening + [Event.hide(:punch, :striped)])
  expect stage.allows(:spring(:punch, :judy, :striped))
  expect not stage.allows(:spring(:punch, :judy, :starry))
  expect not stage.allows(:kiss(:punch, :judy)) and not stage.allows(:kiss(:judy, :punch))
  expect not stage.allows(:hide(:judy, :striped))
  expect not stage.allows(:stash(:clown, :fish, :striped))
}

test "nobody hides in a box that has a prop in it, or chases themselves" {
  stage = stage_after(opening + [Event.stash(:clown, :fish, :spotted)])
  expect not stage.allows(:hide(:judy, :spotted))
  expect not stage.allows(:chase(:judy, :judy))
}
