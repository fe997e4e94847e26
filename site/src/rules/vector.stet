// A place or an arrow in a drawing. As in SVG, x runs to the right and y runs down.
pub data Vector { x: F64 = 0.0, y: F64 = 0.0 }
pub Vector is vector

// A bearing is in degrees, clockwise from the top of the drawing.
pub fn toward(bearing: F64, length: F64) -> Vector {
  angle = bearing.to_radians()
  Vector { x: length * angle.sin(), y: -length * angle.cos() }
}

// This is from -180 to 180.
pub fn Vector.bearing(self) -> F64 { @x.atan2(-@y).to_degrees() }

pub fn Vector.length(self) -> F64 { @x.hypot(@y) }

pub fn Vector.is_finite(self) -> Bool { @x.is_finite() and @y.is_finite() }

pub fn Vector.dot(self, other: Vector) -> F64 { @x * other.x + @y * other.y }

// This is positive if `other` lies clockwise of this vector.
pub fn Vector.cross(self, other: Vector) -> F64 { @x * other.y - @y * other.x }

expect toward(90.0, 2.0).x.is_near(2.0, 1e-9) and toward(0.0, 2.0).y == -2.0
expect toward(-135.0, 2.0).bearing().is_near(-135.0, 1e-9)
