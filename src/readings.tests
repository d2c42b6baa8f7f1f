fn reading(line: Int, written_angle: Str, angle: F64, radius: F64) -> Reading {
  Reading { line, angle, radius, written_angle: written_angle.bytes }
}

test "reads spaces, tabs, commas, comments and a spreadsheet's export" {
  expect parse(
    "\u{feff}Angle (deg),Radius (mm)\r\n0,25\r\n\n# shaft 7\n -90.5\t2.5e1 # again\n+400 , .5"
  )
    == [
      reading(2, "0", 0.0, 25.0),
      reading(5, "-90.5", -90.5, 25.0),
      reading(6, "+400", 400.0, 0.5),
    ]
  expect parse("").is_empty()
}

test "a line needs exactly two fields" {
  text = each("10", "10 25 3", "10,25,", "10,5 25,3", "10;25")
  expect parse("0 25\n{text}") fails BadLine { line: 2, problem: :not_two_fields }
}

test "a stray line break can't hide a reading, or join two lines into one" {
  line_break = each("\r", "\u{b}", "\u{c}", "\u{85}", "\u{2028}", "\u{2029}")
  (before, after) = each(
    ("0 1 # a", "45 2"),
    ("# a", "45 2"),
    ("angle,radius", "45 2"),
    ("10 25", "20 25"),
    ("10", "25"),
  )
  expect parse("\n{before}{line_break}{after}\n90 1\n") fails BadLine {
    line: 2,
    problem: :stray_break,
  }
}

test "a carriage return at either end of a line is harmless, and so is a comment in any language" {
  ending = each("\r\n", "\r\r\n", "\n\r", "\n\u{c}")
  expect parse("0 1 # Å, 20 °C…{ending}45 2 # b\r")
    == [reading(1, "0", 0.0, 1.0), reading(2, "45", 45.0, 2.0)]
}

test "an angle is a finite number" {
  text = each("1O 25", "nan 25", "inf 25", "1e999 25", ",25", "10 25,3", "radius angle")
  expect parse(text) fails BadLine { line: 1, problem: :bad_angle }
}

test "a radius is a finite number above zero" {
  text = each("0", "-25", "nan", "inf", "1e999", "25mm", "")
  expect parse("10,{text}") fails BadLine { line: 1, problem: :bad_radius }
}

test "a heading among the readings is refused, since it may start another part" {
  expect parse("0 25\nangle radius\n0 30") fails BadLine { line: 2, problem: :bad_angle }
}

test "a line that only looks like the heading isn't skipped" {
  text = each("angle=45, radius=25.3", "angle,radius 45 25.3", "angle (gon),radius")
  expect parse("{text}\n0 25") fails BadLine { line: 1, problem: :bad_heading }
}

test "a heading is skipped only if it leaves the angles in degrees" {
  (before, after) = each((" (", ")"), (" [", "]"), ("_", ""), ("/", ""), ("s in ", ""))
  for unit in ["deg", "Degrees", "°"] {
    expect parse("Angle{before}{unit}{after},Radius (µm)\n0 25").size == 1
  }

  for unit in ["rad", "radians", "gon", "grad", "mrad", "rev", "turns", "arcmin", "counts"] {
    expect parse("Angle{before}{unit}{after},Radius (µm)\n0 25") fails BadLine { line: 1, .. }
  }
}

type Separator = Int where 0 <= it < 4

test "every reading that's written is read back" (rows: List<(i32, u32, Separator)>) {
  separators = [" ", "\t", ",", " , "]
  var text = "", expected = List<Reading>()
  for i, (thousandths, count, separator) in rows {
    (angle, radius) = (F64(thousandths) / 1000.0, (F64(count) + 1.0) / 7.0)
    text.add("{angle}{separators[separator]}{radius}\n")
    expected.push(reading(i + 1, "{angle}", angle, radius))
  }

  expect parse(text) == expected
}
