// Reads the command's output back from its text. It panics if any part is missing or out of place.

// The five lengths at the top of a report.
pub data PrintedZone { x: F64, y: F64, outer: F64, inner: F64, gap: F64 }

// A row in a table of contacts.
pub data Contact { line: Int, angle: F64, radius: F64, written_distance: Text }

// One zone's report. With a filter, the output has two.
pub data Report {
  text: Text,
  written_lengths: List<Text>,
  zone: PrintedZone,
  spread: Text,  // the line that has the count of points and the swing
  warning: Text?,
  certificate: List<Int>?,  // the lines of the file that it cites
  remarks: List<Text>,      // the lines that follow "not certified"
  outer_contacts: List<Contact>,
  inner_contacts: List<Contact>,
}

pub fn number(word: Str) -> F64 { word.to_float() else panic("{word} isn't a number") }

// Returns the unfiltered report and the filtered one.
pub fn read_both_reports(output: Str, cutoff: Int) -> [Report; 2] {
  heading = "\nfiltered at {cutoff} undulations per revolution\n\n"
  (first, some(second)) = output.cut_text(heading) else panic("there's no filtered report")
  [read_report(first), read_report(second)]
}

// A limit's verdict may follow the report.
pub fn read_report(text: Str) -> Report {
  [lengths, findings, outer_table, inner_table, ..] =
    text.split_text("\n\n").list() else panic("a report has four paragraphs")

  written_lengths = read_lengths(lengths)
  [x, y, outer, inner, gap] = written_lengths.map(word => number(word)) else never

  var rows = findings.lines()
  spread = rows.remove(0)
  warning: Text? = if rows[0].starts_with("warning: ") { rows.remove(0) } else { none }
  certificate = read_certificate(rows.remove(0))
  Report {
    text,
    written_lengths,
    zone: PrintedZone { x, y, outer, inner, gap },
    spread,
    warning,
    certificate,
    remarks: rows.map(row => "{row}"),
    outer_contacts: read_contacts(outer_table, "outer"),
    inner_contacts: read_contacts(inner_table, "inner"),
  }
}

fn read_lengths(paragraph: Str) -> List<Text> {
  rows = paragraph.lines().map(row => row.cut_last(' '))
  if rows.map(row => row.0.trim())
      != ["center x", "center y", "outer radius", "inner radius", "gap"] {
    panic("these aren't a zone's lengths: {paragraph}")
  }

  rows.map(row => "{row.1 else never}")
}

fn read_certificate(row: Str) -> List<Int>? {
  if row.starts_with("not certified: ") { return none }
  cited = row.strip_prefix("certified by lines ") else panic("{row} isn't a certificate")
  cited.words().filter_map(word => word.to_int())
}

fn read_contacts(paragraph: Str, circle: Str) -> List<Contact> {
  var rows = paragraph.lines()
  title = rows.remove(0)
  if not rows.is_empty() { _ = rows.remove(0) }  // The columns' names are left out with no rows.
  if not title.starts_with("{rows.size} {circle} contact") { panic("{title} is the wrong title") }

  rows.map(row => {
    [line, angle, radius, distance] = row.words().list() else panic("{row} isn't a contact")
    Contact {
      line: line.to_int() else panic("{line} isn't a line number"),
      angle: number(angle),
      radius: number(radius),
      written_distance: distance,
    }
  })
}
