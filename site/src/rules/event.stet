// The things that can happen in a farce, and who and what takes part in each.
import ./directions { parts_in, plays_role }
import ./troupe { Crate, Detail, Hat, Prop, Puppet }

pub type Event =
  | bow(actor: Puppet)
  | deliver(actor: Puppet)
  | enter(actor: Puppet, prop: Prop)
  | steal(actor: Puppet, target: Puppet)
  | give(actor: Puppet, target: Puppet, prop: Prop)
  | toss(actor: Puppet, target: Puppet, prop: Prop)
  | tug(actor: Puppet, target: Puppet, prop: Prop)
  | wallop(actor: Puppet, target: Puppet, prop: Prop)
  | kiss(actor: Puppet, target: Puppet)
  | chase(actor: Puppet, target: Puppet)
  | balance(actor: Puppet, prop: Prop)
  | stash(actor: Puppet, prop: Prop, crate: Crate)
  | fetch(actor: Puppet, prop: Prop, crate: Crate)
  | hide(actor: Puppet, crate: Crate)
  | spring(actor: Puppet, target: Puppet, crate: Crate)
  | chomp(target: Puppet, hat: Hat)

// The part that a detail plays in an event.
pub type Role = actor | target | prop | crate | hat

// Where a prop can be.
pub type Place = wings | hand(Puppet) | inside(Crate) | crocodile

pub data Transfer { prop: Prop, from: Place, to: Place }

pub fn Event.actor(self) -> Puppet? {
  claim result == parts_in(self).actor

  match self {
    :bow(actor) | :deliver(actor) | :enter(actor, _) | :balance(actor, _) => actor
    :steal(actor, _) | :kiss(actor, _) | :chase(actor, _) | :hide(actor, _) => actor
    :give(actor, _, _) | :toss(actor, _, _) | :tug(actor, _, _) | :wallop(actor, _, _) => actor
    :stash(actor, _, _) | :fetch(actor, _, _) | :spring(actor, _, _) => actor
    :chomp(_, _) => none
  }
}

pub fn Event.target(self) -> Puppet? {
  claim result == parts_in(self).target

  match self {
    :steal(_, target) | :kiss(_, target) | :chase(_, target) | :chomp(target, _) => target
    :give(_, target, _) | :toss(_, target, _) | :tug(_, target, _) => target
    :wallop(_, target, _) | :spring(_, target, _) => target
    else => none
  }
}

pub fn Event.prop(self) -> Prop? {
  claim result == parts_in(self).prop

  match self {
    :deliver(_) | :steal(_, _) | :chomp(_, _) => Prop.sausages
    :enter(_, prop) | :balance(_, prop) | :stash(_, prop, _) | :fetch(_, prop, _) => prop
    :give(_, _, prop) | :toss(_, _, prop) | :tug(_, _, prop) | :wallop(_, _, prop) => prop
    else => none
  }
}

pub fn Event.crate(self) -> Crate? {
  claim result == parts_in(self).crate

  match self {
    :stash(_, _, crate) | :fetch(_, _, crate) | :hide(_, crate) | :spring(_, _, crate) => crate
    else => none
  }
}

// Returns none if nothing plays that role in this event.
pub fn Event.detail(self, role: Role) -> Detail? {
  claim every detail: Detail { (result == detail) == plays_role(detail, role, self) }

  match role {
    :actor => Detail.puppet(try @actor())
    :target => Detail.puppet(try @target())
    :prop => Detail.prop(try @prop())
    :crate => Detail.crate(try @crate())
    :hat => if self is :chomp(_, hat) { Detail.hat(hat) } else { none }
  }
}

// Returns none if every prop stays where it is.
pub fn Event.transfer(self) -> Transfer? {
  prop = try @prop()
  match self {
    :deliver(actor) | :enter(actor, _) => Transfer { prop, from: :wings, to: :hand(actor) }
    :give(loser, winner, _)
      | :toss(loser, winner, _)
      | :steal(winner, loser)
      | :tug(winner, loser, _) => Transfer { prop, from: :hand(loser), to: :hand(winner) }
    :stash(actor, _, crate) => Transfer { prop, from: :hand(actor), to: :inside(crate) }
    :fetch(actor, _, crate) => Transfer { prop, from: :inside(crate), to: :hand(actor) }
    :chomp(target, _) => Transfer { prop, from: :hand(target), to: :crocodile }
    else => none
  }
}
