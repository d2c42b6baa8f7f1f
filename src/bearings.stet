// Directions to about 18 digits, as whole numbers.
//
// A float's 16 aren't enough to filter by. At the highest cutoff, a weight changes thousands of
// times as fast as a direction does, which could leave a filtered point outside its printed zone.
import math { tau }

// A bearing counts parts of a turn, counterclockwise from the x axis.
pub const turn = 1 << 62

// Radians are held with this many binary places.
const places = 60
const radians_per_turn = 7_244_019_458_077_122_842

// Each coordinate may have up to 66 bits.
pub data Vector { x: i128, y: i128 }

pub fn Vector.rotated(self, bearing: Int) -> Vector {
  quarters = (bearing + turn / 8).floor_div(turn / 4)
  var sum = self
  for _ in 0..quarters.floor_mod(4) { sum = Vector { x: -sum.y, y: sum.x } }

  // What's left is at most 45°, for which the series of e^(i * radians) is short.
  radians = Int(i128(bearing - quarters * (turn / 4)) * radians_per_turn / turn)
  var term = sum
  for k in 1..=20 {
    factor = radians / k
    term = Vector { x: (-term.y * factor) >> places, y: (term.x * factor) >> places }
    sum = Vector { x: sum.x + term.x, y: sum.y + term.y }
  }

  sum
}

// Floats give a first guess, and then the little that it's off by.
pub fn Vector.bearing(self) -> Int {
  guess = @rough_bearing()
  guess + @rotated(-guess).rough_bearing()
}

fn Vector.rough_bearing(self) -> Int {
  (F64(@y).atan2(F64(@x)) / tau * F64(turn)).round().to_int() else panic("this is within a turn")
}

pub fn Vector.length(self) -> F64 { F64(@x).hypot(F64(@y)) }
