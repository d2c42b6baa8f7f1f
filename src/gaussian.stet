// Smooths values around a circle with a Gaussian filter, in time proportional to their count.
//
// This is a fast Gauss transform. The circle is cut into narrow cells. In units of the Gaussian's
// width, a sample at u from its cell's middle has, at t from that middle, the weight
//
//     exp(-(t - u)²) = exp(-t²) * the sum over k of t^k * exp(-u²) * (2u)^k / k!
//
// So a cell needs only the sums of its samples' coefficients, however many samples it has.
import math { pi }
import ./bearings { turn }

// The filter halves a wave that comes this many times in a turn.
pub type Cutoff = Int where 5 <= it <= 5000, "must be a whole number from 5 to 5000"

pub data Sample { bearing: Int, value: F64 }

// A cell is an eighth of the cutoff's wave, which is 0.47 of the Gaussian's width.
const cells_per_wave = 8
const cell_width = pi / F64(cells_per_wave) / 2.0.ln().sqrt()

// A sample that's more cells away has a weight below 1e-27, beside a sample's own weight of 1. Even
// at the lowest cutoff this is under half a turn, so each cell is reached the shorter way round.
const reach = 17

// Further terms would change a mean by less than a float's rounding does.
const terms = 24

// A polynomial whose coefficients are summed by Kahan's method. Plain sums of a million like terms
// could be wrong in the 11th digit.
type Series { coefficients: [F64; terms] = [0.0; terms], excess: [F64; terms] = [0.0; terms] }

fn Series.add(edit self, k: Int, term: F64) {
  corrected = term - @excess[k]
  sum = @coefficients[k] + corrected
  @excess[k] = (sum - @coefficients[k]) - corrected
  @coefficients[k] = sum
}

fn Series.at(self, t: F64) -> F64 {
  var sum = 0.0
  for k in reverse 0..terms { sum = sum * t + @coefficients[k] }
  sum
}

type Cell { weights: Series = Series {}, values: Series = Series {} }

// Returns the weighted mean of all the values, at each sample's direction.
pub fn smooth(samples: [Sample], cutoff: Cutoff) -> List<F64> {
  claim result.size == samples.size

  // Only what's above the least value is summed, so a round part loses no digits.
  least = samples.map(sample => sample.value).min() else return []
  per_turn = cells_per_wave * cutoff
  var cells = Map<Int, Cell>()
  for sample in samples {
    (home, u) = locate(sample, per_turn)
    edit cell = cells.get_or_insert_by(home.floor_mod(per_turn), () => Cell {})
    var coefficient = (-u * u).exp()
    for k in 0..terms {
      cell.weights.add(k, coefficient)
      cell.values.add(k, coefficient * (sample.value - least))
      coefficient *= 2.0 * u / F64(k + 1)
    }
  }

  samples.map(sample => {
    (home, u) = locate(sample, per_turn)
    var weights = 0.0, values = 0.0
    for at in home - reach..=home + reach {
      cell = cells.get(at.floor_mod(per_turn)) else continue
      t = u + F64(home - at) * cell_width
      falloff = (-t * t).exp()
      weights += falloff * cell.weights.at(t)
      values += falloff * cell.values.at(t)
    }

    least + values / weights
  })
}

// Returns the sample's cell, and how far it is from that cell's middle, in the Gaussian's widths.
fn locate(sample: Sample, per_turn: Int) -> (Int, F64) {
  position = i128(sample.bearing) * per_turn
  cell = (position + turn / 2).floor_div(turn)
  (Int(cell), F64(position - cell * turn) / F64(turn) * cell_width)
}
