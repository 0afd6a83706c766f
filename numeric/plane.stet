// Vectors in the plane, and the unit vectors that stand for directions.
import math { tau }

pub data Vector { x: F64, y: F64 }

pub fn Vector.minus(self, other: Vector) -> Vector { Vector { x: @x - other.x, y: @y - other.y } }
pub fn Vector.dot(self, other: Vector) -> F64 { @x * other.x + @y * other.y }
pub fn Vector.squared_length(self) -> F64 { @dot(self) }
pub fn Vector.length(self) -> F64 { @x.hypot(@y) }
pub fn Vector.unit(self) -> Vector { Vector { x: @x / @length(), y: @y / @length() } }

// Turns it by the other's angle, and stretches it by the other's length.
pub fn Vector.turned(self, other: Vector) -> Vector {
  Vector { x: @x * other.x - @y * other.y, y: @x * other.y + @y * other.x }
}

// The unit vector at this many turns from the x axis, less the one along it. Close directions keep
// the digits that tell them apart, which a cosine near 1 would lose.
pub fn displacement(turns: F64) -> Vector { Vector { x: -versine(turns), y: sine(turns) } }

// Reflecting the angle makes the sine of half a turn exactly 0.
pub fn sine(turns: F64) -> F64 {
  (tau * if turns.abs() > 0.25 { 0.5 * turns.sign() - turns } else { turns }).sin()
}

// One minus the cosine.
pub fn versine(turns: F64) -> F64 { 2.0 * sine(turns / 2.0).powi(2) }
