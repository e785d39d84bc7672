// How each event is acted out. A gag starts and ends with its puppets at home or out of sight, so
// any gag can follow any other.
import ../rules/event { Event }
import ./pose { Pose, crate_x, direction, shelf_y, stage_width }
import ./timing { arc, ease, hold, mix, slide, wobble }

// The time at which every gag is easiest to recognize in a still picture.
pub const climax = 0.6

// The times at which a present, and a thrown prop, reach their new holder.
pub const handover_time = 0.7
pub const catch_time = 0.8

// One instant of a gag. In the last gag, the actor is the crocodile.
pub data Acting {
  t: F64,
  actor: Pose,
  target: Pose,
  // How far the event's prop has gone from its old place to its new one.
  carried: F64 = 0.0,
  is_thrown: Bool = false,
  // How far that prop has gone from the actor's hand to the actor's head.
  perched: F64 = 0.0,
  lid: F64 = 0.0,
  jaws: F64 = 0.0,
}

// Takes the poses that the two puppets have at home.
pub fn act(event: Event, actor: Pose, target: Pose, t: F64) -> Acting {
  var acting = Acting { t, actor, target }
  match event {
    :bow(_) => acting.bow()
    :deliver(_) | :enter(_, _) => acting.enter()
    :steal(_, _) => acting.steal()
    :give(_, _, _) => acting.give()
    :toss(_, _, _) => acting.toss()
    :tug(_, _, _) => acting.tug()
    :wallop(_, _, _) => acting.wallop()
    :kiss(_, _) => acting.kiss()
    :chase(_, _) => acting.chase()
    :balance(_, _) => acting.balance()
    :stash(_, _, crate) => acting.stash(crate_x(crate))
    :fetch(_, _, crate) => acting.fetch(crate_x(crate))
    :hide(_, crate) => acting.hide(crate_x(crate))
    :spring(_, _, crate) => acting.spring(crate_x(crate))
    :chomp(_, _) => acting.chomp()
  }

  acting
}

// The actor runs to within `gap` of x, and runs home again at the end of the beat.
fn Acting.visit(edit self, x: F64, gap: F64) {
  heading = direction(@actor.x, x)
  journey = hold(@t, 0.0, 1.0, fade: 0.26)
  @actor.turn(heading, hold(@t, 0.0, 1.0, fade: 0.06))
  @actor.x = mix(@actor.x, x - heading * gap, journey)
  @actor.y -= 22.0 * arc(journey) * wobble(@t, 6).abs()
}

fn Acting.meet(edit self, gap: F64) {
  @target.turn(direction(@target.x, @actor.x), hold(@t, 0.1, 0.95, fade: 0.06))
  @visit(@target.x, gap)
}

fn Acting.hold_aloft(edit self, start: F64) {
  @actor.reach(78.0, -165.0, 12.0 + 12.0 * wobble(@t, 5), hold(@t, start, 0.95))
}

fn Acting.rise(edit self) { @actor.y += 300.0 * (1.0 - ease(@t, 0.0, 0.25)) }

fn Acting.bow(edit self) {
  @rise()
  @actor.lean = 32.0 * hold(@t, 0.35, 0.9, fade: 0.2)
}

fn Acting.enter(edit self) {
  @rise()
  @carried = ease(@t, 0.0, 0.05)
  @hold_aloft(0.25)
  @actor.lean = 5.0 * wobble(@t, 3)
}

fn Acting.steal(edit self) {
  // The owner looks the other way, with the sausages behind their back, and turns round too late.
  away = direction(@actor.x, @target.x)
  @target.turn(mix(away, -away, ease(@t, 0.52, 0.58)), hold(@t, 0.0, 0.95, fade: 0.06))
  @target.reach(-76.0, -88.0, -18.0, hold(@t, 0.05, 0.6))
  @target.mood = if @t < 0.52 { :smitten } else { :shocked }
  @visit(@target.x, 205.0)
  @actor.mood = :sly
  @actor.y += 26.0 * hold(@t, 0.0, 0.55)
  @actor.reach(122.0, -112.0, 0.0, hold(@t, 0.3, 0.58))
  @carried = ease(@t, 0.42, 0.48)
  @hold_aloft(0.48)
}

fn Acting.give(edit self) {
  @meet(250.0)
  @actor.lean = 20.0 * hold(@t, 0.28, 0.8, fade: 0.15)
  @actor.reach(82.0, -125.0, 0.0, hold(@t, 0.28, 0.8))
  @target.reach(105.0, -92.0, 10.0, hold(@t, 0.42, 0.85))
  @carried = ease(@t, 0.56, handover_time)
  if @t > 0.5 { @target.mood = :smitten }
}

fn Acting.toss(edit self) {
  heading = direction(@actor.x, @target.x)
  @actor.turn(heading, hold(@t, 0.0, 1.0, fade: 0.06))
  @target.turn(-heading, hold(@t, 0.1, 1.0, fade: 0.06))
  @actor.reach(40.0, -150.0, -40.0, hold(@t, 0.1, 0.4))
  @actor.reach(90.0, -180.0, 30.0, hold(@t, 0.28, 0.8))
  @actor.lean = 10.0 * hold(@t, 0.28, 0.8) - 14.0 * hold(@t, 0.1, 0.38)
  @target.reach(80.0, -160.0, 10.0, hold(@t, 0.45, 0.98))
  @carried = slide(@t, 0.34, catch_time)
  @is_thrown = true
  if 0.34 < @t < catch_time { @target.mood = :shocked }
}

fn Acting.tug(edit self) {
  heading = direction(@actor.x, @target.x)
  strain = hold(@t, 0.2, 0.58, fade: 0.06)
  @meet(190.0)
  @actor.x += heading * 20.0 * strain * wobble(@t, 8)
  @target.x += heading * 20.0 * strain * wobble(@t, 8)
  @actor.reach(112.0, -76.0, 14.0, strain)
  @target.reach(112.0, -76.0, 14.0, strain)
  @actor.lean = -14.0 * strain
  @target.lean = -14.0 * strain - 20.0 * hold(@t, 0.52, 0.9)
  @carried = (ease(@t, 0.22, 0.28) + ease(@t, 0.5, 0.55)) / 2.0
  @hold_aloft(0.5)
  (@actor.mood, @target.mood) = if @t < 0.52 { (:sly, :sly) } else { (:cheery, :dazed) }
}

fn Acting.wallop(edit self) {
  @meet(175.0)
  @actor.mood = :sly
  @actor.reach(62.0, -205.0, -20.0, hold(@t, 0.2, 0.56))
  @actor.reach(88.0, -200.0, 72.0, ease(@t, 0.44, 0.49) - ease(@t, 0.7, 0.82))
  @target.y += 48.0 * (ease(@t, 0.47, 0.51) - ease(@t, 0.72, 0.95))
  @target.lean = 9.0 * hold(@t, 0.5, 1.0) * wobble(@t, 6)
  if @t > 0.3 {
    @target.mood = if @t < 0.48 { :shocked } else { :dazed }
  }
}

fn Acting.kiss(edit self) {
  @meet(128.0)
  @actor.reach(-70.0, -88.0, -30.0, hold(@t, 0.1, 0.9))
  @target.reach(-70.0, -88.0, -20.0, hold(@t, 0.1, 0.9))
  @actor.lean = 17.0 * hold(@t, 0.32, 0.78)
  @actor.mood = :smitten
  if @t > 0.4 { @target.mood = :shocked }
}

fn Acting.chase(edit self) {
  heading = direction(@actor.x, @target.x)
  middle = stage_width / 2.0 + heading * mix(-230.0, 230.0, slide(@t, 0.15, 0.85))
  run(edit @actor, middle - heading * 115.0, heading, @t)
  run(edit @target, middle + heading * 115.0, heading, @t)
  @actor.mood = :sly
  @target.mood = :shocked
}

fn run(edit runner: Pose, x: F64, heading: F64, t: F64) {
  effort = hold(t, 0.0, 1.0, fade: 0.22)
  runner.turn(heading, hold(t, 0.0, 1.0, fade: 0.06))
  runner.x = mix(runner.x, x, effort)
  runner.y -= 22.0 * effort * wobble(t, 5).abs()
  runner.lean = 13.0 * effort
}

fn Acting.balance(edit self) {
  @perched = hold(@t, 0.08, 0.95, fade: 0.16)
  @actor.y += 40.0 * @perched
  @actor.x += 22.0 * @perched * wobble(@t, 3)
  @actor.lean = 8.0 * @perched * wobble(@t, 4)
  @actor.reach(98.0, -130.0, 0.0, @perched)
}

fn Acting.stash(edit self, box_x: F64) {
  @visit(box_x, 108.0)
  @lid = hold(@t, 0.22, 0.9)
  @actor.mood = :sly
  @actor.reach(108.0, mix(-130.0, -55.0, ease(@t, 0.5, 0.7)), 0.0, hold(@t, 0.25, 0.82))
  @carried = ease(@t, 0.55, 0.76)
}

fn Acting.fetch(edit self, box_x: F64) {
  rummaging = hold(@t, 0.22, 0.54)
  @visit(box_x, 108.0)
  @lid = hold(@t, 0.16, 0.85)
  @actor.lean = (22.0 + 5.0 * wobble(@t, 12)) * rummaging
  @actor.reach(88.0, -76.0, 0.0, rummaging)
  @carried = ease(@t, 0.44, 0.54)
  @hold_aloft(0.46)
}

fn Acting.hide(edit self, box_x: F64) {
  heading = direction(@actor.x, box_x)
  leap = ease(@t, 0.45, 0.72)
  @lid = hold(@t, 0.2, 0.98)
  @actor.mood = :sly
  @actor.turn(heading, ease(@t, 0.0, 0.06))
  @actor.reach(28.0, -20.0, 0.0, leap)
  @actor.lean = 180.0 * leap
  @actor.size = mix(1.0, 0.62, ease(@t, 0.55, 0.76))
  @actor.x = mix(mix(@actor.x, box_x - heading * 112.0, ease(@t, 0.0, 0.26)), box_x, leap)
  @actor.x -= heading * 110.0 * arc(leap)
  @actor.y += 270.0 * ease(@t, 0.7, 0.88) - 240.0 * leap - 40.0 * arc(leap)
}

fn Acting.spring(edit self, box_x: F64) {
  heading = direction(box_x, @target.x)
  burst = ease(@t, 0.24, 0.34)
  in_box = 1.0 - ease(@t, 0.76, 1.0)
  @lid =
    hold(@t, 0.2, 0.95, fade: 0.06) + 0.1 * hold(@t, 0.0, 0.2, fade: 0.02) * wobble(@t, 10).abs()
  @actor.turn(heading, 1.0 - ease(@t, 0.94, 1.0))
  @actor.reach(mix(20.0, -80.0, burst), -130.0, -15.0, in_box)
  @actor.x = mix(@actor.x, box_x, in_box)
  @actor.y += mix(200.0, -42.0, burst) * in_box
  @actor.size = mix(1.0, mix(0.5, 0.92, burst), in_box)
  @target.turn(-heading, hold(@t, 0.05, 0.95, fade: 0.06))
  @startle(0.3)
}

fn Acting.chomp(edit self) {
  @actor = Pose {
    x: @target.x + @target.facing * (290.0 - 85.0 * hold(@t, 0.38, 0.62)),
    y: shelf_y + 340.0 * (1.0 - hold(@t, 0.0, 1.0, fade: 0.14)),
    facing: -@target.facing,
    lean: 4.0 * wobble(@t, 5),
    hand_x: 100.0,
    hand_y: -160.0,
    tilt: 150.0,
  }

  @jaws = ease(@t, 0.2, 0.36) - ease(@t, 0.45, 0.5)
  @carried = ease(@t, 0.44, 0.52)
  @startle(0.25)
}

fn Acting.startle(edit self, start: F64) {
  fright = hold(@t, start, 0.9, fade: 0.07)
  @target.y -= 26.0 * fright
  @target.lean = (3.0 * wobble(@t, 14) - 11.0) * fright
  if @t > start { @target.mood = :shocked }
}
