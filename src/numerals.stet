// Numbers exactly as they were written, for the rules that a rounded float can't decide.
import big { Integer }

// The number is `digits` times 10^exponent. The digits have no zero at either end, so zero has
// none. The exponent may be of any size, since a float takes 1e-99999999999999999999 for zero.
pub type Numeral { is_negative: Bool, digits: List<u8>, exponent: Integer }

const exponent_marks = ascii_set("eE")

// The text has to be one that `to_float` accepts.
pub fn Numeral.new(text: [u8]) -> Numeral {
  (mantissa, power) = text.cut_in(exponent_marks)
  places = mantissa.cut('.').1?.size else 0
  digits = mantissa.filter(byte => byte.is_digit())
  leading = digits.trim_end_chars("0")
  Numeral {
    is_negative: text.starts_with("-"),
    digits: leading.trim_start_chars("0"),
    exponent: integer(power else "0").add_int(digits.size - leading.size - places),
  }
}

fn integer(text: [u8]) -> Integer {
  Integer.parse_decimal(text.utf8_lossy(), max_digits: text.size) else panic("these are digits")
}

// Whether it has over 15 significant digits, which a float may not hold. This builds no Numeral, so
// it's quick enough for every reading.
pub fn is_long(text: [u8]) -> Bool {
  text.size > 15
    and text.cut_in(exponent_marks).0.filter(byte => byte.is_digit()).trim_chars("0").size > 15
}

pub fn Numeral.is_positive(self) -> Bool { not @is_negative and not @digits.is_empty() }

// Whether it's nearer to zero than 10^power is.
pub fn Numeral.is_within_ten_to(self, power: Int) -> Bool {
  @digits.is_empty() or @exponent.compare(Integer.from_int(power - @digits.size)) <= 0
}

// An angle less its whole turns: `units` times 10^exponent, from -180° up to 180°. That range keeps
// a tiny negative angle short. The exponent is that of the last decimal place that isn't zero, or
// else 0, so two directions are equal just if their angles differ by whole turns.
pub type Direction { units: Integer, exponent: Integer }

pub fn Direction.new(degrees: [u8]) -> Direction {
  angle = Numeral(degrees)
  zero = Integer.from_int(0)
  if angle.digits.is_empty() { return Direction { units: zero, exponent: zero } }

  signed = integer(angle.digits).mul_int(if angle.is_negative { -1 } else { 1 })
  if angle.is_within_ten_to(0) { return Direction { units: signed, exponent: angle.exponent } }

  exponent = angle.exponent.to_int() else panic("an angle is finite")
  units = signed.mul(ten_to(max(exponent, 0)))
  half_turn = ten_to(max(-exponent, 0)).mul_int(180)
  turns = units.add(half_turn).div_rem_floor(half_turn.mul_int(2)) else panic("a turn isn't zero")
  Direction { units: turns.remainder.sub(half_turn), exponent: Integer.from_int(min(exponent, 0)) }
}

// Returns the float that's nearest to the direction, counted from 0° up to 360°.
pub fn Direction.degrees(self) -> F64 {
  degree = @units_per_degree()
  units = if @units.negative { @units.add(degree.mul_int(360)) } else { @units }
  units.divide_to_float(degree) else panic("a direction is finite")
}

// Returns which of `per_turn` equal sectors it's in, counting from 0°.
pub fn Direction.sector(self, per_turn: Int) -> Int {
  require per_turn > 0

  turn = @units_per_degree().mul_int(360)
  sector = @units.mul_int(per_turn).div_rounded(turn, :floor) else panic("a turn isn't zero")
  (sector.to_int() else panic("a direction is within a turn")).floor_mod(per_turn)
}

// This stops short for an angle that would still be too small for any float.
fn Direction.units_per_degree(self) -> Integer {
  ten_to(at_most(@exponent.neg(), @units.magnitude.bit_length() + 400))
}

// Whether it comes before the other, going from -180° to 180°.
pub fn Direction.is_below(self, other: Direction) -> Bool {
  sign_of_sum([@times(1), other.times(-1)]) < 0
}

// Whether the other is at most 360 / `per_turn` degrees counterclockwise from it.
pub fn Direction.reaches(self, other: Direction, per_turn: Int) -> Bool {
  turns = Int(other.is_below(self))
  rest = Term {
    units: Integer.from_int(360 * (turns * per_turn - 1)),
    exponent: Integer.from_int(0),
  }

  sign_of_sum([other.times(per_turn), @times(-per_turn), rest]) <= 0
}

// `units` times 10^exponent.
type Term { units: Integer, exponent: Integer }

fn Direction.times(self, factor: Int) -> Term {
  Term { units: @units.mul_int(factor), exponent: @exponent }
}

// Adds the terms from the highest exponent down. The exponents may be too far apart to write out
// the zeros between them, but past a few more places than any term has, only the sign matters.
fn sign_of_sum(take terms: List<Term>) -> Int {
  terms.sort_with((a, b) => a.exponent.compare(b.exponent) > 0)
  enough = terms.sum(term => term.units.magnitude.bit_length())
  var sum = terms[0].units
  for i in 1..terms.size {
    places = at_most(terms[i - 1].exponent.sub(terms[i].exponent), enough)
    sum = sum.mul(ten_to(places)).add(terms[i].units)
  }

  sum.sign()
}

fn at_most(number: Integer, limit: Int) -> Int {
  if number.compare(Integer.from_int(limit)) < 0 { number.to_int() else never } else { limit }
}

pub fn ten_to(power: Size) -> Integer { Integer.from_int(10).pow(power) }
