// The stage's measurements, and how a puppet stands on it. Angles are in degrees.
import math { pi }
import ../rules/troupe { Crate }
import ./timing { mix }

pub const stage_width = 1000.0
pub const stage_height = 530.0

// The top of the shelf that the puppets stand behind. It hides whatever is lower, apart from the
// boxes, which stand on its front edge.
pub const shelf_y = 450.0
pub const crate_y = 484.0

pub table crate_x(crate: Crate) -> F64 {
  :striped => 245.0
  :starry  => 500.0
  :spotted => 755.0
}

const home_xs = [135.0, 355.0, 645.0, 865.0]

pub type Mood = cheery | sly | shocked | dazed | smitten

// `facing` is 1 for right and -1 for left, and in between during a turn. The lean, the hand and the
// tilt of what's in the hand are given as if the puppet faced right.
pub data Pose {
  x: F64,
  y: F64 = shelf_y,
  facing: F64 = 1.0,
  size: F64 = 1.0,
  lean: F64 = 0.0,
  hand_x: F64 = 72.0,
  hand_y: F64 = -88.0,
  tilt: F64 = 18.0,
  mood: Mood = :cheery,
}

// Where a prop is drawn.
pub data Placement { x: F64, y: F64, angle: F64 = 0.0, size: F64 = 1.0 }

// How the puppet in this place in the cast stands between beats.
pub fn home(place_in_cast: Int) -> Pose {
  x = home_xs[place_in_cast]
  Pose { x, facing: direction(x, stage_width / 2.0) }
}

pub fn direction(from_x: F64, to_x: F64) -> F64 {
  if to_x < from_x { -1.0 } else { 1.0 }
}

pub fn Pose.turn(edit self, facing: F64, amount: F64) { @facing = mix(@facing, facing, amount) }

pub fn Pose.reach(edit self, x: F64, y: F64, tilt: F64, amount: F64) {
  @hand_x = mix(@hand_x, x, amount)
  @hand_y = mix(@hand_y, y, amount)
  @tilt = mix(@tilt, tilt, amount)
}

// Finds a point of the puppet's own drawing on the stage.
pub fn Pose.locate(self, x: F64, y: F64, tilt: F64 = 0.0) -> Placement {
  radians = @lean * pi / 180.0
  Placement {
    x: @x + (x * radians.cos() - y * radians.sin()) * @size * @facing,
    y: @y + (x * radians.sin() + y * radians.cos()) * @size,
    angle: (@lean + tilt) * @facing,
    size: @size,
  }
}

pub fn Pose.grip(self) -> Placement { @locate(@hand_x, @hand_y, tilt: @tilt) }

pub fn Placement.toward(self, other: Placement, amount: F64) -> Placement {
  Placement {
    x: mix(@x, other.x, amount),
    y: mix(@y, other.y, amount),
    angle: mix(@angle, other.angle, amount),
    size: mix(@size, other.size, amount),
  }
}
