// Turns a frame into evidence, by ringing a detail, or by restaging it as someone remembers it.
import ../rules/event { Event, Role }
import ../rules/troupe { Detail }
import ./acting { catch_time, climax, handover_time }
import ./frame { Frame }
import ./pose { Placement, Pose, crate_y }

// When a replay stops. That's the gag's climax, unless the answer has yet to happen then.
pub table freeze_time(event: Event, role: Role) -> F64 {
  :give(_, _, _) | :target => handover_time
  :toss(_, _, _) | :target => catch_time
  _              | _       => climax
}

pub fn with_ring(take frame: Frame, detail: Detail) -> Frame {
  frame.ring = locate(frame, detail)
  frame
}

fn locate(frame: Frame, detail: Detail) -> Placement? {
  match detail {
    :puppet(puppet) =>
      (try frame.puppets.first_where(it => it.puppet == puppet)).pose.locate(4.0, -175.0)
    :prop(prop) => middle_of_prop((try frame.props.first_where(it => it.prop == prop)).at)
    :crate(crate) => Placement {
      x: (try frame.crates.first_where(it => it.crate == crate)).x,
      y: crate_y - 44.0,
    }
    :hat(_) => (try frame.crocodile).pose.locate(-18.0, -245.0)
  }
}

fn middle_of_prop(grip: Placement) -> Placement {
  Pose { x: grip.x, y: grip.y, lean: grip.angle, size: grip.size }.locate(0.0, -55.0)
}

// The real detail and the remembered one trade places, so nothing appears twice.
pub fn restage(take frame: Frame, real: Detail, remembered: Detail) -> Frame {
  match (real, remembered) {
    (:puppet(a), :puppet(b)) => for edit sprite in frame.puppets {
      sprite.puppet = trade(sprite.puppet, a, b)
    }
    (:prop(a), :prop(b)) => for edit sprite in frame.props {
      sprite.prop = trade(sprite.prop, a, b)
    }
    (:crate(a), :crate(b)) => for edit sprite in frame.crates {
      sprite.crate = trade(sprite.crate, a, b)
    }
    (:hat(_), :hat(hat)) => if edit frame.crocodile is some(crocodile) { crocodile.hat = hat }
    else => panic("a line-up has details of only one kind")
  }

  frame
}

fn trade<T: Equal + Copy>(item: T, a: T, b: T) -> T {
  if item == a { b } else if item == b { a } else { item }
}
