// Reads the measurement file, which has an angle and a radius on each line.

pub type Degrees = F64 where it.is_finite()
pub type Radius = F64 where it.is_finite() and it > 0.0
pub data Reading { line: Int, angle: Degrees, radius: Radius }

pub table Problem | message: LogLine {
  stray_break     | "there's a line break inside it, such as a lone carriage return. End lines with LF or CR LF"
  not_two_fields  | "expected an angle and a radius, separated by spaces or one comma"
  bad_angle       | "the angle isn't a finite number"
  bad_radius      | "the radius isn't a finite number above zero"
}

pub data BadLine { line: Int, problem: Problem }

// Fails at the first line that isn't a reading, a comment, a blank or the heading.
pub fn parse(input: [u8]) -> List<Reading> {
  var readings = List<Reading>(), line = 0
  for text in (input.strip_prefix("\u{feff}") else input).split('\n') {
    line += 1
    if has_stray_break(text) { fail BadLine { line, problem: :stray_break } }

    content = text.cut('#').0.trim()
    if content.is_empty() { continue }

    [first, second] = fields(content) else fail BadLine { line, problem: :not_two_fields }
    if readings.is_empty() and is_heading(first, second) { continue }

    angle = parse_angle(first) else fail BadLine { line, problem: :bad_angle }
    radius = parse_radius(second) else fail BadLine { line, problem: :bad_radius }
    readings.push(Reading { line, angle, radius })
  }

  readings
}

const ascii_breaks = ascii_set("\r\u{b}\u{c}")

// Whether an editor might show this as several lines. A comment or a heading on the first of them
// would swallow the rest.
fn has_stray_break(text: [u8]) -> Bool {
  inside = text.trim()
  if inside.find_in(ascii_breaks) is not none { return true }

  not inside.is_ascii()
    and (inside.contains("\u{85}") or inside.contains("\u{2028}") or inside.contains("\u{2029}"))
}

fn parse_angle(field: [u8]) -> Degrees? { Degrees.of(try field.to_float()) }
fn parse_radius(field: [u8]) -> Radius? { Radius.of(try field.to_float()) }

// A line with a comma is split only there, so that "10 25,3" isn't taken for 10 and 25.
fn fields(content: [u8]) -> List<[u8]> {
  if content.has(',') {
    content.split(',').map(field => field.trim())
  } else {
    content.words().list()
  }
}

// Only these words make a heading. Skipping any first line that isn't numbers would hide a mistyped
// reading, or columns in the wrong order.
fn is_heading(first: [u8], second: [u8]) -> Bool {
  first.lower_ascii().starts_with("angle") and second.lower_ascii().starts_with("radius")
}
