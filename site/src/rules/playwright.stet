// Makes up a farce. This file only proposes events, and the stage decides which are possible.
import random { Rng }
import ./bill { Bill }
import ./event { Event }
import ./play { Play, is_lit_theft }
import ./troupe { Crate, Hat, Prop, Puppet }

// A kind of event, before it's been decided who does it. No gag is used twice in a play, so that a
// question such as "Who got walloped?" has just one answer.
type Gag =
  | steal
  | give
  | toss
  | tug
  | wallop
  | kiss
  | chase
  | balance
  | stash
  | fetch
  | hide
  | spring
  | chomp

data Cue { gag: Gag, is_lit: Bool = true }

spec fn cues_lit_theft(cue: Cue) -> Bool { cue.is_lit and cue.gag == :steal }

// Every way to play the theft is a theft, and no way to play another gag is.
spec fn thefts_match(events: [Event], gag: Gag) -> Bool {
  every event in events { (event is :steal(_, _)) == (gag == :steal) }
}

pub fn write(bill: Bill, edit rng: Rng) -> Play {
  claim result.beats.count(is_lit_theft) == 1

  var cast = rng.sample([Puppet.clown, :doctor, :ghost, :dog], 2) + [Puppet.punch, :judy]
  rng.shuffle(edit cast)
  var play = Play(cast)
  bring_on_cast(edit play, edit rng)

  // Play the first cue that's possible. There always is one, since whoever is hiding can spring
  // out, and once all four puppets are in view, three props leave a hand free for the rest.
  var cues = plot(bill, edit rng)
  while not cues.is_empty() {
    invariant play.beats.count(is_lit_theft) + cues.count(cues_lit_theft) == 1

    next =
      cues.find_where(cue => not options(play, cue.gag).is_empty()) else panic("the plot is stuck")
    perform(edit play, cues.remove(next), edit rng)
  }

  perform(edit play, Cue { gag: :chomp }, edit rng)
  play
}

fn bring_on_cast(edit play: Play, edit rng: Rng) {
  claim play.beats.count(is_lit_theft) == (old play).beats.count(is_lit_theft)

  order = rng.sample(play.cast, 4)
  props = rng.sample(Prop.all.filter(prop => prop != :sausages), 2)
  entrances: List<Event> = [
    :bow(order[0]),
    :enter(order[1], props[0]),
    :enter(order[2], props[1]),
    :deliver(order[3]),
  ]
  for event in entrances {
    if not play.add(event) { panic("a puppet came on twice") }
  }
}

// The gags between the entrances and the crocodile, in the order in which they'll be tried.
fn plot(bill: Bill, edit rng: Rng) -> List<Cue> {
  claim result.count(cues_lit_theft) == 1

  // A prop changes hands in the dark, so that there's always something that nobody saw.
  passes = rng.sample([Gag.give, :tug], 2)
  extras = rng.sample([passes[1], :kiss, :chase, :balance], 4)
  var dark: List<Gag> = [passes[0]]
  var lit: List<Gag> = [:toss, :wallop, :hide, extras[0]]
  if bill != :matinee { lit.extend([:stash, extras[1]]) }
  if bill == :gala {
    lit.push(extras[2])
    dark.push(extras[3])
  }

  var cues = lit.map(gag => Cue { gag }) + dark.map(gag => Cue { gag, is_lit: false })
  rng.shuffle(edit cues)
  prove cues.count(cues_lit_theft) == 0
  cues.insert(rng.below(3), Cue { gag: :steal })
  follow_up(edit cues, :hide, :spring, edit rng)
  follow_up(edit cues, :stash, :fetch, edit rng)
  cues
}

// What goes into a box comes out again, a gag or two later.
fn follow_up(edit cues: List<Cue>, setup: Gag, payoff: Gag, edit rng: Rng) {
  claim if payoff != :steal {
    cues.count(cues_lit_theft) == (old cues).count(cues_lit_theft)
  }

  at = cues.find_where(cue => cue.gag == setup) else return
  cues.insert(min(at + rng.between(2, 3), cues.size), Cue { gag: payoff })
}

fn perform(edit play: Play, cue: Cue, edit rng: Rng) {
  claim play.beats.count(is_lit_theft)
    == (old play).beats.count(is_lit_theft) + (if cues_lit_theft(cue) { 1 } else { 0 })

  event = rng.choice(options(play, cue.gag)) else panic("the gag isn't possible")
  if not play.add(event, is_lit: cue.is_lit) { panic("the stage refused an event that it allows") }
}

// Every way in which the gag could be played next. Those that are listed more than once are all
// listed equally often.
fn options(play: Play, gag: Gag) -> List<Event> {
  claim thefts_match(result, gag)

  stage = play.stage()

  // The sausages stay with their owner until they're stolen.
  are_stolen = play.beats.any(beat => beat.event is :steal(_, _))
  props =
    Prop.all.filter(prop => stage.place_of(prop) != :wings and (are_stolen or prop != :sausages))
  var events = List<Event>()
  for actor in play.cast {
    invariant thefts_match(events, gag)

    for target in play.cast {
      for prop in props { events.append(castings(gag, actor, target, prop)) }
    }
  }

  events.filter(event => stage.allows(event))
}

fn castings(gag: Gag, actor: Puppet, target: Puppet, prop: Prop) -> List<Event> {
  claim thefts_match(result, gag)

  match gag {
    :steal => [:steal(actor, target)]
    :give => [:give(actor, target, prop)]
    :toss => [:toss(actor, target, prop)]
    :tug => [:tug(actor, target, prop)]
    :wallop => [:wallop(actor, target, prop)]
    :kiss => [:kiss(actor, target)]
    :chase => [:chase(actor, target)]
    :balance => [:balance(actor, prop)]
    :stash => Crate.all.map(crate => Event.stash(actor, prop, crate))
    :fetch => Crate.all.map(crate => Event.fetch(actor, prop, crate))
    :hide => Crate.all.map(crate => Event.hide(actor, crate))
    :spring => Crate.all.map(crate => Event.spring(actor, target, crate))
    :chomp => Hat.all.map(hat => Event.chomp(target, hat))
  }
}
