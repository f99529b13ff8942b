// Fixed-point ratios, sines and vectors. Everything rounds toward zero, so a shot's mirror image
// flies exactly as the shot does.

// A ratio is stored as a multiple of 2^-20.
pub const one = 1 << 20

// Angles are in thousandths of a degree.
pub const degree = 1000

pub type Angle = Int where -100 * degree <= it <= 100 * degree

pub fn scale(value: Int, ratio: Int) -> Int { value * ratio / one }

// Sums the Taylor series as far as the 11th power, with ten spare bits against rounding.
pub fn sin(angle: Angle) -> Int {
  fine_one = one << 10
  fine_pi = 3_373_259_426
  radians = angle * fine_pi / (180 * degree)
  square = radians * radians / fine_one
  var series = fine_one
  for divisor in [10 * 11, 8 * 9, 6 * 7, 4 * 5, 2 * 3] {
    series = fine_one - series * square / fine_one / divisor
  }

  radians * series / fine_one / (fine_one / one)
}

pub fn cos(angle: Angle) -> Int { sin(90 * degree - angle.abs()) }

pub data Vector { x: Int, y: Int, z: Int }

pub fn Vector.plus(self, other: Vector) -> Vector {
  Vector { x: @x + other.x, y: @y + other.y, z: @z + other.z }
}

pub fn Vector.scaled(self, ratio: Int) -> Vector {
  Vector { x: scale(@x, ratio), y: scale(@y, ratio), z: scale(@z, ratio) }
}

pub fn Vector.length(self) -> Int { (@x * @x + @y * @y + @z * @z).isqrt() }

// The cross product of a vector of ratios with any other, in the other's units.
pub fn Vector.cross(self, other: Vector) -> Vector {
  Vector {
    x: (@y * other.z - @z * other.y) / one,
    y: (@z * other.x - @x * other.z) / one,
    z: (@x * other.y - @y * other.x) / one,
  }
}
