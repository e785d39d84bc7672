// A play is a run of events that can really be performed, one after another.
import ./directions { props_follow, puppets_follow }
import ./event { Event }
import ./stage { Stage }
import ./troupe { Prop, Puppet }

// One step of a play. If it isn't lit, it happens in a blackout, and the audience sees nothing.
pub type Beat {
  pub readonly event: Event,
  pub readonly is_lit: Bool,
  pub readonly before: Stage,
  pub readonly after: Stage,
}
  claim @before.allows(@event) and identical(@after, @before.after(@event))
  claim props_follow(@event, @before, @after) and puppets_follow(@event, @before, @after)
  // Whoever and whatever takes part is on the stage.
  claim if @event.actor() is some(actor) { @before.shows(actor) or @after.shows(actor) }
  claim if @event.target() is some(target) { @before.shows(target) }
  claim if @event.prop() is some(prop) { @after.place_of(prop) != :wings }

pub spec fn is_lit_theft(beat: Beat) -> Bool { beat.is_lit and beat.event is :steal(_, _) }

// The cast is in the order in which they stand, from left to right.
pub type Play { pub readonly cast: List<Puppet>, pub readonly beats: List<Beat> }
  // Everything starts in the wings.
  claim if @beats.first() is some(first) {
    every prop: Prop { first.before.place_of(prop) == :wings }
      and every puppet: Puppet { first.before.position_of(puppet) == :offstage }
  }
  // Nothing moves between one beat and the next.
  claim every i in 1..@beats.size { identical(@beats[i].before, @beats[i - 1].after) }
  // A prop that's still in the wings has had no part in the play.
  claim if @beats.last() is some(last) {
    every beat in @beats {
      if beat.event.prop() is some(prop) { last.after.place_of(prop) != :wings }
    }
  }

pub fn Play.new(take cast: List<Puppet>) -> Play { Play { cast, beats: [] } }

// The stage as the last beat leaves it.
pub fn Play.stage(self) -> Stage {
  if @beats.last() is some(beat) { beat.after } else { Stage() }
}

// Returns false if the event can't happen next.
pub fn Play.add(edit self, event: Event, is_lit: Bool = true) -> Bool {
  claim result == (old self).stage().allows(event)
  claim if not result { identical(self, old self) }

  // An event that's meant for the dark is never marked as lit, which would let it be asked about.
  claim if result {
    @beats.last() is some(added)
      and (added.event, added.is_lit) == (event, is_lit)
      and identical(@beats, old @beats + [added])
  }

  before = @stage()
  if not before.allows(event) { return false }
  @beats.push(Beat { event, is_lit, before, after: before.after(event) })
  true
}
