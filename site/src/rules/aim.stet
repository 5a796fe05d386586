// How a throw is aimed. Aims are whole numbers, so that a good throw can be made again.
import json { Json }
import ./ball { Ball }
import ./vector { Vector, at }

// Where the lion holds the ball.
pub const paw = Vector { x: 196.0, y: 132.0 }

pub const least_angle = -60
pub const most_angle = 85
pub const least_power = 10
pub const most_power = 100

// How far from the paw the pointer is for each percent of power.
const pull_a_percent = 4.0
const speed_a_percent = 9.0

// Degrees above the level, and percent of the lion's strength.
pub type Angle = Int where least_angle <= it <= most_angle
pub type Power = Int where least_power <= it <= most_power
pub data Aim { angle: Angle = 30, power: Power = 45 }
pub Aim is Json

// The aim that points at a place in the picture. Pointing at the ball itself gives none, which is
// how a throw is called off.
pub fn Aim.toward(point: Vector) -> Aim? {
  pull = point - paw
  if pull.length() < F64(least_power) * pull_a_percent { return none }
  Aim {
    angle: pull.y.atan2(pull.x).to_degrees().round().to_int_clamped(least_angle, most_angle),
    power: (pull.length() / pull_a_percent).round().to_int_clamped(least_power, most_power),
  }
}

pub fn Aim.nudged(self, angle: Int, power: Int) -> Aim {
  Aim {
    angle: (@angle + angle).clamp(least_angle, most_angle),
    power: (@power + power).clamp(least_power, most_power),
  }
}

fn Aim.direction(self) -> Vector {
  radians = F64(@angle).to_radians()
  at(radians.cos(), radians.sin())
}

// The place to point at for this aim.
pub fn Aim.target(self) -> Vector { paw + @direction() * (F64(@power) * pull_a_percent) }

pub fn Aim.launch(self) -> Ball {
  Ball { position: paw, velocity: @direction() * (F64(@power) * speed_a_percent) }
}
