// The stage directions: what each kind of event means, for the proofs to hold the code to. Nothing
// here calls a method of Event, so a slip in one of those can't change both the code and its claim.
import ./event { Event, Place, Role }
import ./stage { Stage }
import ./troupe { Crate, Detail, Hat, Prop, Puppet }

pub data Parts {
  actor: Puppet? = none,
  target: Puppet? = none,
  prop: Prop? = none,
  crate: Crate? = none,
  hat: Hat? = none,
}

// Who does it, to whom, and with what.
pub spec fn parts_in(event: Event) -> Parts {
  match event {
    :bow(newcomer) => Parts { actor: newcomer }
    :deliver(newcomer) => Parts { actor: newcomer, prop: Prop.sausages }
    :enter(newcomer, prop) => Parts { actor: newcomer, prop }
    :steal(thief, owner) => Parts { actor: thief, target: owner, prop: Prop.sausages }
    :give(giver, receiver, prop) => Parts { actor: giver, target: receiver, prop }
    :toss(thrower, catcher, prop) => Parts { actor: thrower, target: catcher, prop }
    :tug(winner, loser, prop) => Parts { actor: winner, target: loser, prop }
    :wallop(attacker, victim, prop) => Parts { actor: attacker, target: victim, prop }
    :kiss(kisser, kissed) => Parts { actor: kisser, target: kissed }
    :chase(chaser, chased) => Parts { actor: chaser, target: chased }
    :balance(juggler, prop) => Parts { actor: juggler, prop }
    :stash(owner, prop, crate) => Parts { actor: owner, prop, crate }
    :fetch(finder, prop, crate) => Parts { actor: finder, prop, crate }
    :hide(hider, crate) => Parts { actor: hider, crate }
    :spring(hider, victim, crate) => Parts { actor: hider, target: victim, crate }
    :chomp(owner, hat) => Parts { target: owner, prop: Prop.sausages, hat }
  }
}

pub spec fn plays_role(detail: Detail, role: Role, event: Event) -> Bool {
  parts = parts_in(event)
  match (role, detail) {
    (:actor, :puppet(puppet)) => parts.actor == puppet
    (:target, :puppet(puppet)) => parts.target == puppet
    (:prop, :prop(prop)) => parts.prop == prop
    (:crate, :crate(crate)) => parts.crate == crate
    (:hat, :hat(hat)) => parts.hat == hat
    else => false
  }
}

// Whether every prop starts and ends where the event has it.
pub spec fn props_follow(event: Event, before: Stage, after: Stage) -> Bool {
  match event {
    :deliver(newcomer) => moves_only(:sausages, :wings, :hand(newcomer), before, after)
    :enter(newcomer, prop) => moves_only(prop, :wings, :hand(newcomer), before, after)
    :steal(thief, owner) => moves_only(:sausages, :hand(owner), :hand(thief), before, after)
    :give(giver, receiver, prop) => moves_only(prop, :hand(giver), :hand(receiver), before, after)
    :toss(thrower, catcher, prop) => moves_only(prop, :hand(thrower), :hand(catcher), before, after)
    :tug(winner, loser, prop) => moves_only(prop, :hand(loser), :hand(winner), before, after)
    :stash(owner, prop, crate) => moves_only(prop, :hand(owner), :inside(crate), before, after)
    :fetch(finder, prop, crate) => moves_only(prop, :inside(crate), :hand(finder), before, after)
    :chomp(owner, _) => moves_only(:sausages, :hand(owner), :crocodile, before, after)
    :wallop(holder, _, prop) | :balance(holder, prop) =>
      before.place_of(prop) == :hand(holder) and moves_nothing(before, after)
    :bow(_) | :kiss(_, _) | :chase(_, _) | :hide(_, _) | :spring(_, _, _) =>
      moves_nothing(before, after)
  }
}

spec fn moves_only(prop: Prop, from: Place, to: Place, before: Stage, after: Stage) -> Bool {
  from != to
    and before.place_of(prop) == from
    and after.place_of(prop) == to
    and every other: Prop {
      other == prop or after.place_of(other) == before.place_of(other)
    }
}

spec fn moves_nothing(before: Stage, after: Stage) -> Bool {
  every prop: Prop { after.place_of(prop) == before.place_of(prop) }
}

// Whether every puppet starts and ends where the event has it. One who takes part is in view
// throughout, unless the event is that they come on, hide or spring out.
pub spec fn puppets_follow(event: Event, before: Stage, after: Stage) -> Bool {
  parts = parts_in(event)
  every puppet: Puppet {
    (from, to) = (before.position_of(puppet), after.position_of(puppet))
    if parts.actor != puppet {
      from == to and (parts.target != puppet or from == :in_view)
    } else {
      parts.target != puppet and match event {
        :bow(_) | :deliver(_) | :enter(_, _) => from == :offstage and to == :in_view
        :hide(_, crate) => from == :in_view and to == :hiding(crate)
        :spring(_, _, crate) => from == :hiding(crate) and to == :in_view
        else => from == :in_view and to == :in_view
      }
    }
  }
}
