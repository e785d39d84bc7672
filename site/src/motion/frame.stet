// Everything that's on the stage at one instant of a play, ready to draw.
import ../rules/event { Event, Place }
import ../rules/play { Beat, Play }
import ../rules/stage { Stage }
import ../rules/troupe { Crate, Hat, Prop, Puppet }
import ./acting { Acting, act }
import ./pose { Placement, Pose, crate_x, crate_y, home, stage_width }
import ./timing { arc, hold }

// Those who are busy with the beat's event are drawn in front of the rest.
pub data PuppetSprite { key puppet: Puppet, pose: Pose, is_busy: Bool }
pub data PropSprite { key prop: Prop, at: Placement, is_busy: Bool }
pub data CrateSprite { key crate: Crate, x: F64, lid: F64 = 0.0 }
pub data CrocodileSprite { pose: Pose, jaws: F64, hat: Hat? }

// A comic-book balloon.
pub data Shout { text: Text, x: F64, size: F64 }

pub data Frame {
  puppets: List<PuppetSprite> = [],
  props: List<PropSprite> = [],
  crates: List<CrateSprite> = [],
  crocodile: CrocodileSprite? = none,
  shout: Shout? = none,
  darkness: F64 = 0.0,
  // The replay draws a ring round the detail that was asked about.
  ring: Placement? = none,
}

// What's shouted in each gag, and when. No shout names anything that the constable asks about.
pub table outcry(event: Event) -> (Str, F64) {
  :bow(_)          => ("Hello!", 0.25)
  :deliver(_)      => ("Sausages!", 0.25)
  :enter(_, _)     => ("Coo-ee!", 0.25)
  :steal(_, _)     => ("YOINK!", 0.46)
  :give(_, _, _)   => ("For you!", 0.32)
  :toss(_, _, _)   => ("Catch!", 0.3)
  :tug(_, _, _)    => ("MINE!", 0.5)
  :wallop(_, _, _) => ("BONK!", 0.48)
  :kiss(_, _)      => ("MWAH!", 0.42)
  :chase(_, _)     => ("Come ’ere!", 0.22)
  :balance(_, _)   => ("Ta-da!", 0.3)
  :stash(_, _, _)  => ("In it goes!", 0.4)
  :fetch(_, _, _)  => ("Aha!", 0.5)
  :hide(_, _)      => ("Shh!", 0.26)
  :spring(_, _, _) => ("BOO!", 0.28)
  :chomp(_, _)     => ("SNAP!", 0.48)
}

// What the audience sees. In a blackout the action waits for the lights to go out, and then nothing
// is drawn, so that turning up the screen's brightness won't help.
pub fn as_seen(play: Play, index: Int, t: F64) -> Frame {
  beat = play.beats[index]
  if beat.is_lit { return with_lights_on(play, index, t) }
  darkness = hold(t, 0.0, 1.0)
  if darkness == 1.0 { return Frame { darkness } }
  Frame { ..at_rest(play, if t < 0.5 { beat.before } else { beat.after }), darkness }
}

// The stage between two gags.
fn at_rest(play: Play, stage: Stage) -> Frame {
  puppets = play.cast
    .filter(puppet => stage.shows(puppet))
    .map(puppet => PuppetSprite { puppet, pose: home_of(play, puppet), is_busy: false })
  props = Prop.all.filter_map(prop => {
    holder = try puppets.first_where(sprite => stage.place_of(prop) == :hand(sprite.puppet))
    PropSprite { prop, at: holder.pose.grip(), is_busy: false }
  })

  Frame { puppets, props, crates: Crate.all.map(crate => CrateSprite { crate, x: crate_x(crate) }) }
}

pub fn with_lights_on(play: Play, index: Int, t: F64) -> Frame {
  beat = play.beats[index]
  event = beat.event
  acting = act_from_home(play, event, t)
  puppets = play.cast.filter_map(puppet => place_puppet(play, beat, acting, puppet))
  Frame {
    props: Prop.all.filter_map(prop => place_prop(beat, acting, puppets, prop)),
    puppets,
    crates: Crate.all.map(crate => place_crate(event, acting, crate)),
    crocodile: if event is :chomp(_, hat) {
      CrocodileSprite { pose: acting.actor, jaws: acting.jaws, hat }
    } else {
      none
    },
    shout: place_shout(event, acting),
  }
}

// The stage that has each prop where it's drawn at this instant. A prop that's on its way counts
// as being at the nearer end.
pub fn stage_at(play: Play, index: Int, t: F64) -> Stage {
  beat = play.beats[index]
  if act_from_home(play, beat.event, t).carried > 0.5 { beat.after } else { beat.before }
}

fn act_from_home(play: Play, event: Event, t: F64) -> Acting {
  act(event, home_of(play, event.actor()), home_of(play, event.target()), t)
}

// A role that nobody plays gets a pose far off the stage, where it's in nobody's way.
fn home_of(play: Play, puppet: Puppet?) -> Pose {
  home(play.cast.find_where(member => member == puppet) else return Pose { x: -stage_width })
}

fn place_puppet(play: Play, beat: Beat, acting: Acting, puppet: Puppet) -> PuppetSprite? {
  if beat.event.actor() == puppet {
    return PuppetSprite { puppet, pose: acting.actor, is_busy: true }
  }

  if beat.event.target() == puppet {
    return PuppetSprite { puppet, pose: acting.target, is_busy: true }
  }

  if not beat.before.shows(puppet) { return none }

  // Onlookers step back, and duck when the action comes their way.
  var pose = home_of(play, puppet)
  distance = min((pose.x - acting.actor.x).abs(), (pose.x - acting.target.x).abs())
  alarm = ((210.0 - distance) / 90.0).clamp(0.0, 1.0) * hold(acting.t, 0.0, 1.0)
  pose.size -= 0.14 * hold(acting.t, 0.0, 1.0, fade: 0.2)
  pose.y += 105.0 * alarm
  PuppetSprite { puppet, pose, is_busy: false }
}

// Returns none if the prop is out of sight for the whole beat.
fn place_prop(beat: Beat, acting: Acting, puppets: [PuppetSprite], prop: Prop) -> PropSprite? {
  (from, to) = (beat.before.place_of(prop), beat.after.place_of(prop))
  if from == to and from is not :hand(_) { return none }
  is_busy = beat.event.prop() == prop
  var at =
    (try anchor(from, acting, puppets)).toward(try anchor(to, acting, puppets), acting.carried)
  if is_busy {
    at = at.toward(acting.actor.locate(0.0, -232.0, tilt: -2.0 * acting.actor.lean), acting.perched)
  }

  if is_busy and acting.is_thrown {
    at.y -= 120.0 * arc(acting.carried)
    at.angle += 360.0 * acting.carried
  }

  PropSprite { prop, at, is_busy }
}

// Where a prop rests when it's in this place.
fn anchor(place: Place, acting: Acting, puppets: [PuppetSprite]) -> Placement? {
  match place {
    :hand(holder) => (try puppets.first_where(sprite => sprite.puppet == holder)).pose.grip()
    :inside(crate) => Placement { x: crate_x(crate), y: crate_y - 10.0, size: 0.5 }
    :wings | :crocodile => acting.actor.grip()
  }
}

fn place_crate(event: Event, acting: Acting, crate: Crate) -> CrateSprite {
  CrateSprite {
    crate,
    x: crate_x(crate),
    lid: if event.crate() == crate { acting.lid } else { 0.0 },
  }
}

fn place_shout(event: Event, acting: Acting) -> Shout? {
  (text, start) = outcry(event)
  size = hold(acting.t, start, start + 0.44, fade: 0.05)
  if size == 0.0 { return none }

  // A balancing act needs the space over the actor's head.
  aside = if event is :balance(_, _) { 190.0 * acting.actor.facing } else { 0.0 }
  Shout { text, x: (acting.actor.x + aside).clamp(170.0, stage_width - 170.0), size }
}
