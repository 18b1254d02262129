import math { tau }

pub data Vector { x: F64 = 0.0, y: F64 = 0.0 }
pub Vector is vector

// The point on the unit circle that's this fraction of a turn clockwise from the top of a drawing.
pub fn at_turn(turn: F64) -> Vector { Vector { x: (turn * tau).sin(), y: -(turn * tau).cos() } }

pub fn Vector.dot(self, other: Vector) -> F64 { @x * other.x + @y * other.y }

pub fn Vector.length(self) -> F64 { @dot(self).sqrt() }
