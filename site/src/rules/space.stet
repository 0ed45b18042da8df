// Points and directions in the garden, in meters. x is east, y is north and z is up, and the ground
// under the middle of the hoops is zero. A bearing is in radians, clockwise from north.
import math { pi, tau }

pub data Vec { x: F64, y: F64, z: F64 }

pub fn Vec.new(x: F64, y: F64, z: F64) -> Vec { Vec { x, y, z } }

pub fn Vec.polar(bearing: F64, radius: F64, z: F64) -> Vec {
  Vec(radius * bearing.sin(), radius * bearing.cos(), z)
}

pub fn Vec.plus(self, other: Vec) -> Vec { Vec(@x + other.x, @y + other.y, @z + other.z) }
pub fn Vec.minus(self, other: Vec) -> Vec { Vec(@x - other.x, @y - other.y, @z - other.z) }
pub fn Vec.times(self, factor: F64) -> Vec { Vec(@x * factor, @y * factor, @z * factor) }
pub fn Vec.dot(self, other: Vec) -> F64 { @x * other.x + @y * other.y + @z * other.z }
pub fn Vec.length(self) -> F64 { @dot(self).sqrt() }
pub fn Vec.distance(self, other: Vec) -> F64 { @minus(other).length() }
pub fn Vec.unit(self) -> Vec { @times(1.0 / @length()) }
pub fn Vec.toward(self, other: Vec, share: F64) -> Vec { @plus(other.minus(self).times(share)) }
pub fn Vec.bearing(self) -> F64 { @x.atan2(@y) }

// The length along the ground.
pub fn Vec.radius(self) -> F64 { (@x * @x + @y * @y).sqrt() }

// The smallest turn that takes one bearing to another.
pub fn turn_between(from: F64, to: F64) -> F64 { (to - from + pi).floor_mod(tau) - pi }
