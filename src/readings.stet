// Reads the measurement file, which has an angle and a radius on each line.
import ./numerals { Direction, Numeral, is_long }

// Floats have fewer digits from about 1e-308 down.
const min_radius = 1e-300

pub type Degrees = F64 where it.is_finite()
pub type Radius = F64 where it.is_finite() and it >= min_radius

pub data Reading {
  line: Int,
  angle: Degrees,
  radius: Radius,
  written_angle: List<u8>,  // Rounding could join two angles, or part two that are a turn apart.
}

// Returns the angle at which the reading goes on the grid. A long angle loses its whole turns
// before it's rounded, or the rounding could part it from its own repeat by more than a point may
// drift.
pub fn Reading.placed_angle(self) -> F64 {
  if @angle.abs() < 360.0 or not is_long(@written_angle) { return @angle }
  Direction(@written_angle).degrees()
}

pub table Problem | message: LogLine {
  stray_break     | "there's a line break inside it, such as a lone carriage return. End lines with LF or CR LF"
  not_two_fields  | "expected an angle and a radius, separated by spaces or one comma"
  bad_heading     | "a heading can't have a digit in it, or give the angle in any unit but degrees"
  bad_angle       | "the angle isn't a finite number"
  long_angle      | "an angle above 10,000 or below -10,000 can't have more than 15 significant digits"
  bad_radius      | "the radius isn't a finite number above zero"
  tiny_radius     | "the radius is below 1e-300, which is the smallest that's accepted"
}

pub data BadLine { line: Int, problem: Problem }

// Fails at the first line that isn't a reading, a comment, a blank or the heading.
pub fn parse(input: [u8]) -> List<Reading> {
  claim if succeeds { accounts_for(result, lines_of(input)) }

  // A file is refused only for a line that's really bad.
  claim if fails BadLine(bad) {
    1 <= bad.line <= lines_of(input).size and not is_good(lines_of(input)[bad.line - 1])
  }

  var readings = List<Reading>(), line = 0
  for text in (input.strip_prefix("\u{feff}") else input).split('\n') {
    invariant 0 <= line <= lines_of(input).size and _rest.remaining() == lines_of(input)[line..]
    invariant accounts_for(readings, lines_of(input)[..line])

    line += 1
    if parse_line(text, line, readings.is_empty()) is some(reading) { readings.push(reading) }
  }

  readings
}

// Returns none for a line that's skipped.
fn parse_line(text: [u8], line: Int, may_be_heading: Bool) -> Reading? {
  claim if succeeds and result is some(reading) { reading.line == line and spells(text, reading) }
  claim if succeeds and result is none { is_skippable(text) }
  claim if fails BadLine(bad) { bad.line == line and not is_good(text) }

  if has_stray_break(text) { fail BadLine { line, problem: :stray_break } }

  content = text.cut('#').0.trim()
  if content.is_empty() { return none }

  [first, second] = fields(content) else fail BadLine { line, problem: :not_two_fields }
  if may_be_heading and is_heading(first, second) {
    if content.any(byte => byte.is_digit()) or not means_degrees(first) {
      fail BadLine { line, problem: :bad_heading }
    }

    return none
  }

  angle = parse_angle(first) else fail BadLine { line, problem: :bad_angle }
  if is_long_angle(first, angle) { fail BadLine { line, problem: :long_angle } }

  length = second.to_float() else fail BadLine { line, problem: :bad_radius }
  if is_tiny_radius(second, length) { fail BadLine { line, problem: :tiny_radius } }

  radius = Radius.of(length) else fail BadLine { line, problem: :bad_radius }
  Reading { line, angle, radius, written_angle: first }
}

const ascii_breaks = ascii_set("\r\u{b}\u{c}")

// Whether an editor might show this as several lines. A comment or a heading on the first of them
// would swallow the rest.
fn has_stray_break(text: [u8]) -> Bool {
  claim result == not is_one_line(text)

  inside = text.trim()
  if inside.find_in(ascii_breaks) is not none { return true }

  not inside.is_ascii()
    and (inside.contains("\u{85}") or inside.contains("\u{2028}") or inside.contains("\u{2029}"))
}

fn parse_angle(field: [u8]) -> Degrees? { Degrees.of(try field.to_float()) }

// Here and for the radius, the float only clears ordinary numbers quickly. The digits decide, since
// a number on either side of a limit can round to the limit itself.
fn is_long_angle(field: [u8], rounded: F64) -> Bool {
  claim if result {
    not (rounded.abs() < 10_000.0) and significant_digits(field) > 15
  }

  if rounded.abs() < 1e4 { return false }

  is_long(field) and not Numeral(field).is_within_ten_to(4)
}

fn is_tiny_radius(field: [u8], rounded: F64) -> Bool {
  if rounded > min_radius { return false }

  written = Numeral(field)
  written.is_positive() and written.is_within_ten_to(-300)
}

// A line with a comma is split only there, so that "10 25,3" isn't taken for 10 and 25.
fn fields(content: [u8]) -> List<[u8]> {
  claim result == split_fields(content)

  if content.has(',') {
    content.split(',').map(field => field.trim())
  } else {
    content.words().list()
  }
}

// Only these words make a heading. Skipping any first line that isn't numbers would hide a mistyped
// reading, or columns in the wrong order.
fn is_heading(first: [u8], second: [u8]) -> Bool {
  first.lower_ascii().starts_with("angle") and second.lower_ascii().starts_with("radius")
}

const punctuation = ascii_set(" \t()[]_-/.")
const degree_units: List<Text> = ["deg", "degs", "degree", "degrees", "°", "º"]

// Whether the angles' heading names degrees or no unit, as with "Angles in [°]" or "angle". All of
// it must be known, since one more character can make another unit, as in "mdeg".
fn means_degrees(heading: [u8]) -> Bool {
  words = heading.lower_ascii().filter(byte => not punctuation.has(byte))
  rest = words.strip_prefix("angles") else words.strip_prefix("angle") else return false
  unit = rest.strip_prefix("in") else rest
  unit.is_empty() or degree_units.any(name => unit == name.bytes)
}

// The rest of this file says what a file means, for the claims. It shares no code with the parser.

pub spec fn lines_of(input: [u8]) -> List<List<u8>> {
  (input.strip_prefix("\u{feff}") else input).parts('\n')
}

// Whether each line is a reading, a heading or empty, and the readings are those, once and in
// order.
pub spec fn accounts_for(readings: [Reading], lines: [List<u8>]) -> Bool {
  every reading in readings {
    1 <= reading.line <= lines.size and spells(lines[reading.line - 1], reading)
  }
    and every k in 1..readings.size { readings[k - 1].line < readings[k].line }
    and every i in 0..lines.size {
      is_skippable(lines[i]) or any reading in readings { reading.line == i + 1 }
    }
}

// Whatever passes for a heading, no number is skipped unless it's in a comment.
spec fn is_skippable(line: [u8]) -> Bool {
  opaque
  is_one_line(line)
    and (content_of(line).is_empty() or names_columns(line))
    and every byte in content_of(line) { not ('0' <= byte <= '9') }
}

spec fn is_one_line(line: [u8]) -> Bool {
  inside = line.trim()
  every byte in inside { byte != '\r' and byte != 0x0b and byte != 0x0c }
    and not (inside.contains("\u{85}")
      or inside.contains("\u{2028}")
      or inside.contains("\u{2029}"))
}

spec fn content_of(line: [u8]) -> [u8] { line.cut('#').0.trim() }

spec fn split_fields(content: [u8]) -> List<List<u8>> {
  if content.has(',') { content.parts(',').map(field => field.trim()) } else { content.word_list() }
}

spec fn names_columns(line: [u8]) -> Bool {
  split_fields(content_of(line)) is [first, second]
    and first.lower_ascii().starts_with("angle")
    and second.lower_ascii().starts_with("radius")
}

spec fn spells(line: [u8], reading: Reading) -> Bool {
  opaque
  is_one_line(line)
    and split_fields(content_of(line)) is [first, second]
    and first == reading.written_angle
    and first.to_float() == reading.angle
    and second.to_float() == reading.radius
}

spec fn significant_digits(number: [u8]) -> Int {
  number.cut_in(ascii_set("eE")).0.filter(byte => '0' <= byte <= '9').trim_chars("0").size
}

// This leaves out a number that rounds to a limit, which may be good or bad.
spec fn is_good(line: [u8]) -> Bool {
  opaque
  is_one_line(line)
    and (content_of(line).is_empty()
      or (split_fields(content_of(line)) is [first, second]
        and first.to_float() is some(angle)
        and angle.is_finite()
        and (angle.abs() < 10_000.0 or significant_digits(first) <= 15)
        and second.to_float() is some(radius)
        and radius.is_finite()
        and radius > 1e-300))
}
