// Positions and directions in three dimensions.

pub type Vector = [F64; 3]

pub const zero: Vector = [0.0; 3]

pub fn scaled(vector: Vector, factor: F64) -> Vector {
  [vector[0] * factor, vector[1] * factor, vector[2] * factor]
}

pub fn norm(vector: Vector) -> F64 { vector.sum(part => part * part).sqrt() }

pub fn dot(a: Vector, b: Vector) -> F64 { a[0] * b[0] + a[1] * b[1] + a[2] * b[2] }

pub fn cross(a: Vector, b: Vector) -> Vector {
  [a[1] * b[2] - a[2] * b[1], a[2] * b[0] - a[0] * b[2], a[0] * b[1] - a[1] * b[0]]
}
