// Acts out every gag from every starting position, and checks that it looks like what it's called.
import ../rules/event { Event, Role, all_events }
import ../rules/play { Play }
import ../rules/question { prompt }
import ../rules/troupe { Crate, Prop, Puppet }
import ./acting { climax }
import ./evidence { with_ring }
import ./frame { Frame, as_seen, is_in_view }
import ./pose { Placement, Pose, home, shelf_y }

const cast: List<Puppet> = [:punch, :judy, :clown, :doctor]

fn gags() -> List<Event> {
  all_events()
    .filter(event => cast.has(event.actor() else :punch) and cast.has(event.target() else :punch))
}

// A short play that ends with this event.
fn rehearse(event: Event, is_lit: Bool = true) -> Play {
  owner = if event is :steal(_, _) | :tug(_, _, _) | :chomp(_, _) {
    event.target()
  } else {
    event.actor()
  }

  var play = Play(cast)
  for puppet in cast {
    if puppet == owner and event is :bow(_) | :deliver(_) | :enter(_, _) { continue }
    entrance: Event = if puppet == owner and event.prop() is some(prop) {
      :enter(puppet, prop)
    } else {
      :bow(puppet)
    }

    expect play.add(entrance)
  }

  if event is :fetch(finder, prop, crate) { expect play.add(:stash(finder, prop, crate)) }
  if event is :spring(hider, _, crate) { expect play.add(:hide(hider, crate)) }
  expect play.add(event, is_lit: is_lit)
  play
}

fn last_beat_at(play: Play, t: F64) -> Frame { as_seen(play, play.beats.size - 1, t) }

fn pose_of(frame: Frame, puppet: Puppet) -> Pose {
  frame.puppets.first_where(it => it.puppet == puppet)?.pose else panic("the puppet isn't drawn")
}

fn placement_of(frame: Frame, prop: Prop) -> Placement {
  frame.props.first_where(it => it.prop == prop)?.at else panic("the prop isn't drawn")
}

fn is_near(a: Placement, b: Placement) -> Bool { (a.x - b.x).abs() + (a.y - b.y).abs() < 1.0 }

fn holds(frame: Frame, puppet: Puppet, prop: Prop) -> Bool {
  is_near(placement_of(frame, prop), pose_of(frame, puppet).grip())
}

fn is_in_box(frame: Frame, at: Placement, crate: Crate) -> Bool {
  at.y > shelf_y and frame.crates.any(it => it.crate == crate and (it.x - at.x).abs() < 1.0)
}

fn hides_in(frame: Frame, puppet: Puppet, crate: Crate) -> Bool {
  is_in_box(frame, pose_of(frame, puppet).locate(0.0, -165.0), crate)
}

test "each gag is acted by the puppet who's said to do it, on the one that it's done to" {
  for event in gags() {
    play = rehearse(event)
    start = last_beat_at(play, 0.0)
    peak = last_beat_at(play, climax)
    end = last_beat_at(play, 1.0)
    match event {
      :bow(newcomer) => expect pose_of(peak, newcomer).lean > 20.0
      :deliver(newcomer) => expect holds(peak, newcomer, :sausages)
      :enter(newcomer, prop) => expect holds(peak, newcomer, prop)
      :steal(thief, owner) =>
        expect holds(start, owner, :sausages) and holds(peak, thief, :sausages)
      :give(from, to, prop) | :toss(from, to, prop) | :tug(to, from, prop) =>
        expect holds(start, from, prop) and holds(end, to, prop)
      :wallop(attacker, victim, prop) => {
        expect holds(peak, attacker, prop)
        expect peak.puppets.filter(it => it.pose.mood == :dazed).map(it => it.puppet) == [victim]
      }
      :kiss(kisser, kissed) => {
        (suitor, sweetheart) = (pose_of(peak, kisser), pose_of(peak, kissed))
        expect sweetheart.x == pose_of(start, kissed).x and suitor.lean > 10.0
        expect 0.0 < (sweetheart.x - suitor.x) * suitor.facing < 150.0
      }
      :chase(chaser, chased) => {
        (behind, ahead) = (pose_of(peak, chaser), pose_of(peak, chased))
        stride = pose_of(last_beat_at(play, climax + 0.1), chaser).x - behind.x
        expect (ahead.x - behind.x) * stride > 0.0
        expect behind.facing * stride > 0.0 and ahead.facing * stride > 0.0
      }
      :balance(juggler, prop) =>
        expect is_near(placement_of(peak, prop), pose_of(peak, juggler).locate(0.0, -232.0))
      :stash(owner, prop, crate) =>
        expect holds(start, owner, prop) and is_in_box(end, placement_of(end, prop), crate)
      :fetch(finder, prop, crate) =>
        expect is_in_box(start, placement_of(start, prop), crate) and holds(peak, finder, prop)
      :hide(hider, crate) => expect hides_in(end, hider, crate)
      :spring(hider, victim, crate) => {
        expect hides_in(start, hider, crate)
        expect peak.puppets.filter(it => it.pose.mood == :shocked).map(it => it.puppet) == [victim]
      }
      :chomp(owner, hat) => {
        crocodile = peak.crocodile else panic("the crocodile isn't drawn")
        expect holds(start, owner, :sausages) and crocodile.hat == hat
        expect is_near(placement_of(peak, :sausages), crocodile.pose.grip())
      }
    }
  }
}

test "whatever could be asked about is in the open part of the stage for most of its beat" {
  for event in gags() {
    play = rehearse(event)
    frames = List.filled_by(20, i => last_beat_at(play, (F64(i) + 0.5) / 20.0))
    for role in Role.all.filter(role => prompt(event, role) is not none) {
      detail = event.detail(role) else panic("a question has an answer")
      in_sight = frames.count(frame => match detail {
        :crate(crate) => frame.crates.all(it => (it.lid > 0.5) == (it.crate == crate))
        else => with_ring(frame, detail).ring is some(at) and is_in_view(at)
      })

      expect in_sight > 10
    }
  }
}

test "as the lights fade and come back, they show no part of a gag that's played in the dark" {
  for event in gags() {
    play = rehearse(event, is_lit: false)
    (start, end) = (last_beat_at(play, 0.0), last_beat_at(play, 1.0))
    for step in 1..25 {
      frame = last_beat_at(play, F64(step) / 25.0)
      if 3 <= step <= 22 {
        expect frame == Frame { darkness: 1.0 }
      } else {
        expect Frame { ..frame, darkness: 0.0 } == (if step < 3 { start } else { end })
      }
    }
  }
}

test "on each side of a blackout, everyone stands at rest, whatever the gag" {
  for event in gags() {
    play = rehearse(event, is_lit: false)
    beat = play.beats[play.beats.size - 1]
    for (t, stage) in [(0.0, beat.before), (1.0, beat.after)] {
      frame = last_beat_at(play, t)
      expect frame.puppets.map(it => it.puppet) == cast.filter(puppet => stage.shows(puppet))
      for i, puppet in cast {
        if stage.shows(puppet) { expect pose_of(frame, puppet) == home(i) }
      }

      for prop in Prop.all {
        if stage.place_of(prop) is :hand(holder) and stage.shows(holder) {
          expect holds(frame, holder, prop)
        } else {
          expect frame.props.all(it => it.prop != prop)
        }
      }

      expect frame.puppets.all(it => not it.is_busy) and frame.props.all(it => not it.is_busy)
      expect frame.crates.map(it => (it.crate, it.lid)) == Crate.all.map(crate => (crate, 0.0))
      expect frame.crocodile is none and frame.shout is none
    }
  }
}
