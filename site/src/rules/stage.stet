// Where every puppet and prop is between two events, and which events can come next.
import ./directions { props_follow, puppets_follow }
import ./event { Event, Place }
import ./troupe { Crate, Prop, Puppet }

// Where a puppet can be.
pub type Position = offstage | in_view | hiding(Crate)

// Props are mapped to places, and not places to props, so a prop can't be in two places or in none.
// Whatever isn't listed has yet to come on.
pub type Stage { places: Map<Prop, Place>, positions: Map<Puppet, Position> }
  // A hand or a box has at most one prop.
  claim every prop, place in @places {
    every other, other_place in @places { prop == other or place != other_place }
  }
  // A puppet who hides has the box to themselves, so they can't take a second prop into it.
  claim every puppet, position in @positions {
    if position is :hiding(crate) {
      every _, place in @places { place != :inside(crate) }
        and every other, other_position in @positions {
          other == puppet or other_position != position
        }
    }
  }
  // No prop is in the hand of a puppet who hasn't come on.
  claim every _, place in @places {
    if place is :hand(holder) { (@positions.get(holder) else Position.offstage) != :offstage }
  }

pub fn Stage.new() -> Stage { Stage { places: Map(), positions: Map() } }

pub fn Stage.place_of(self, prop: Prop) -> Place { @places.get(prop) else :wings }

pub fn Stage.position_of(self, puppet: Puppet) -> Position { @positions.get(puppet) else :offstage }

pub fn Stage.shows(self, puppet: Puppet) -> Bool { @position_of(puppet) == :in_view }

pub fn Stage.allows(self, event: Event) -> Bool {
  // Nobody hands over a prop that's somewhere else, or does anything to a puppet who's out of
  // sight.
  claim if result and event.transfer() is some(move) { @place_of(move.prop) == move.from }
  claim if result and event.target() is some(target) { @shows(target) }

  if event.transfer() is some(move) {
    if @place_of(move.prop) != move.from or @has_prop_at(move.to) { return false }
  }

  if event.target() is some(target) {
    if not @shows(target) or event.actor() == target { return false }
  }

  @is_actor_ready(event)
}

fn Stage.is_actor_ready(self, event: Event) -> Bool {
  actor = event.actor() else return true
  match event {
    :bow(_) | :deliver(_) | :enter(_, _) => @position_of(actor) == :offstage
    :spring(_, _, crate) => @position_of(actor) == :hiding(crate)
    :wallop(_, _, prop) | :balance(_, prop) => @shows(actor) and @place_of(prop) == :hand(actor)
    :hide(_, crate) | :stash(_, _, crate) => @shows(actor) and @is_vacant(crate)
    else => @shows(actor)
  }
}

fn Stage.has_prop_at(self, place: Place) -> Bool { @places.any((_, other) => other == place) }

fn Stage.is_vacant(self, crate: Crate) -> Bool {
  not @has_prop_at(:inside(crate)) and @positions.all((_, position) => position != :hiding(crate))
}

pub fn Stage.after(self, event: Event) -> Stage {
  proved require @allows(event)
  claim props_follow(event, self, result)
  claim puppets_follow(event, self, result)

  // The prop that the event moves arrives, and every other prop stays where it was.
  claim every prop: Prop {
    if event.transfer() is some(move) and move.prop == prop {
      result.place_of(prop) == move.to
    } else {
      result.place_of(prop) == @place_of(prop)
    }
  }

  // A prop that has come on never vanishes, and the crocodile gives nothing back.
  claim every prop: Prop {
    if @place_of(prop) != :wings { result.place_of(prop) != :wings }
  }

  claim if @place_of(:sausages) == :crocodile { result.place_of(:sausages) == :crocodile }

  // Whoever acts can be seen, as the event begins or as it ends.
  claim if event.actor() is some(actor) { @shows(actor) or result.shows(actor) }

  var places = @places, positions = @positions
  if event.transfer() is some(move) { places[move.prop] = move.to }
  if event.actor() is some(actor) {
    positions[actor] = if event is :hide(_, crate) { :hiding(crate) } else { :in_view }
  }

  Stage { places, positions }
}
