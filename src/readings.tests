import random

fn reading(line: Int, written_angle: Str, angle: F64, radius: F64) -> Reading {
  Reading { line, angle, radius, written_angle: written_angle.bytes }
}

test "reads spaces, tabs, commas, comments and a spreadsheet's export" {
  expect parse(
    "\u{feff}Angle (deg),Radius (mm)\r\n0,25\r\n\n# shaft 7\n -90.5\t2.5e1 # again\n+400 , .5"
  )
    == [
      reading(2, "0", 0.0, 25.0),
      reading(5, "-90.5", -90.5, 25.0),
      reading(6, "+400", 400.0, 0.5),
    ]
  expect parse("").is_empty()
}

test "a line needs exactly two fields" {
  text = each("10", "10 25 3", "10,25,", "10,5 25,3", "10;25")
  expect parse("0 25\n{text}") fails BadLine { line: 2, problem: :not_two_fields }
}

test "a stray line break can't hide a reading, or join two lines into one" {
  line_break = each("\r", "\u{b}", "\u{c}", "\u{85}", "\u{2028}", "\u{2029}")
  (before, after) = each(
    ("0 1 # a", "45 2"),
    ("# a", "45 2"),
    ("angle,radius", "45 2"),
    ("10 25", "20 25"),
    ("10", "25"),
  )
  expect parse("\n{before}{line_break}{after}\n90 1\n") fails BadLine {
    line: 2,
    problem: :stray_break,
  }
}

test "a carriage return at either end of a line is harmless, and so is a comment in any language" {
  ending = each("\r\n", "\r\r\n", "\n\r", "\n\u{c}")
  expect parse("0 1 # Å, 20 °C…{ending}45 2 # b\r")
    == [reading(1, "0", 0.0, 1.0), reading(2, "45", 45.0, 2.0)]
}

test "an angle is a finite number" {
  text = each("1O 25", "nan 25", "inf 25", "1e999 25", ",25", "10 25,3", "radius angle")
  expect parse(text) fails BadLine { line: 1, problem: :bad_angle }
}

test "a radius is a finite number above zero" {
  text = each("0", "-25", "nan", "inf", "1e999", "25mm", "")
  expect parse("10,{text}") fails BadLine { line: 1, problem: :bad_radius }
}

test "an angle beyond 10,000 has at most 15 significant digits" {
  sign = each("", "+", "-")
  for angle in [
    "10000.00000000001",
    "10000.00000000000000000001",
    "1234567890123456",
    "0.001000000000000001e7",
    "1234567890123456E200",
  ] {
    expect parse("{sign}{angle} 25") fails BadLine { line: 1, problem: :long_angle }
  }

  for angle in [
    "10000.0000000001",
    "10000.00000000000000000000",
    "9999.99999999999999999999",
    "000123456789012345000.000",
    "0.00123456789012345e123",
    "123456789012345678901e-17",
  ] {
    expect parse("{sign}{angle} 25").size == 1
  }
}

test "a radius is at least 1e-300" {
  for radius in ["9.9e-301", "9.99999999999999999999e-301", "1e-400", "1e-99999999999999999999"] {
    expect parse("0 {radius}") fails BadLine { line: 1, problem: :tiny_radius }
  }

  for radius in ["1e-300", "0.01E-298", "1.00000000000000000001e-300"] {
    expect parse("0 {radius}") == [reading(1, "0", 0.0, 1e-300)]
  }

  for radius in ["0e-400", "-1e-400", "-1e-320"] {
    expect parse("0 {radius}") fails BadLine { line: 1, problem: :bad_radius }
  }
}

test "a heading among the readings is refused, since it may start another part" {
  expect parse("0 25\nangle radius\n0 30") fails BadLine { line: 2, problem: :bad_angle }
}

test "a line that only looks like the heading isn't skipped" {
  text = each("angle=45, radius=25.3", "angle,radius 45 25.3", "angle (gon),radius")
  expect parse("{text}\n0 25") fails BadLine { line: 1, problem: :bad_heading }
}

test "a heading is skipped only if it leaves the angles in degrees" {
  (before, after) = each((" (", ")"), (" [", "]"), ("_", ""), ("/", ""), ("s in ", ""))
  for unit in ["deg", "Degrees", "°"] {
    expect parse("Angle{before}{unit}{after},Radius (µm)\n0 25").size == 1
  }

  for unit in ["rad", "radians", "gon", "grad", "mrad", "rev", "turns", "arcmin", "counts"] {
    expect parse("Angle{before}{unit}{after},Radius (µm)\n0 25") fails BadLine { line: 1, .. }
  }
}

// Builds a heading that means degrees, and then spoils it with one more character, of any script.
test "a heading has nothing in it but the words for degrees, and punctuation" (seed: u32) {
  var rng = random.new(seed)
  word = rng.choice(["angle", "angles", "anglein", "anglesin"]) else never
  unit = rng.choice(["", "deg", "degs", "degree", "degrees", "°", "º"]) else never
  var pieces = List<Text>()
  for letter in "{word}{unit}".chars {
    pieces.push(if rng.below(2) == 0 { "{letter}" } else { "{letter}".upper_ascii() })
    while pieces.size >= 5 and rng.below(3) == 0 {
      pieces.push("{rng.choice(" \t()[]_-/.".char_list()) else never}")
    }
  }

  expect parse("{pieces.join("")},radius\n0 25").size == 1

  for stray in "mcgR'\"%*:\{µπг′\u{2033}弧".chars {
    var spoiled = copy pieces
    spoiled.insert(rng.between(5, pieces.size), "{stray}")
    expect parse("{spoiled.join("")},radius\n0 25") fails BadLine { line: 1, problem: :bad_heading }
  }
}

type Separator = Int where 0 <= it < 4

test "every reading that's written is read back" (rows: List<(i32, u32, Separator)>) {
  separators = [" ", "\t", ",", " , "]
  var text = "", expected = List<Reading>()
  for i, (thousandths, count, separator) in rows {
    (angle, radius) = (F64(thousandths) / 1000.0, (F64(count) + 1.0) / 7.0)
    text.add("{angle}{separators[separator]}{radius}\n")
    expected.push(reading(i + 1, "{angle}", angle, radius))
  }

  expect parse(text) == expected
}
