// Finds a reading that's too far from the others to be smoothed, by the angles as they're written.
//
// The circle is cut into sectors as wide as the spacing that's needed. Any two angles in a sector
// are near enough, so only an angle that has one to itself needs a look at the sectors beside it.
import ./numerals { Direction }
import ./readings { Reading }

type Sector { first_line: Int, low: Direction, high: Direction }

// Returns the first line that has no different angle within 360 / `per_turn` degrees of its own.
pub fn first_isolated_line(readings: [Reading], per_turn: Int) -> Int? {
  require per_turn >= 3

  var sectors = Map<Int, Sector>()
  for reading in readings {
    angle = Direction(reading.written_angle)
    edit sector = sectors.get_or_insert_by(angle.sector(per_turn), () => Sector {
      first_line: reading.line,
      low: angle,
      high: angle,
    })

    if angle.is_below(sector.low) { sector.low = angle }
    if sector.high.is_below(angle) { sector.high = angle }
  }

  // A Map keeps its order, so this goes by the sectors' first lines.
  for at, sector in sectors {
    if sector.low != sector.high { continue }

    (before, after) = ((at - 1).floor_mod(per_turn), (at + 1).floor_mod(per_turn))
    if sectors.get(before) is some(other) and other.high.reaches(sector.low, per_turn) { continue }
    if sectors.get(after) is some(other) and sector.high.reaches(other.low, per_turn) { continue }
    return sector.first_line
  }

  none
}
