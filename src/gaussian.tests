import random

// The filter as the drawing's owner wrote it.
fn weight(a: Int, b: Int, cutoff: Int) -> F64 {
  apart = (a.floor_mod(turn) - b.floor_mod(turn)).abs()
  degrees = 360.0 * F64(min(apart, turn - apart)) / F64(turn)
  (-(pi * F64(cutoff) * degrees / 360.0).powi(2) / 2.0.ln()).exp()
}

fn bearing_of(degrees: F64) -> Int { (degrees / 360.0 * F64(turn)).to_int() else never }

test "a wave that comes as often as the cutoff is halved" {
  cutoff = each(5, 50, 333)
  samples = List.filled_by(12 * cutoff, i => Sample {
    bearing: bearing_of(30.0 * F64(i) / F64(cutoff)),
    value: (30.0 * F64(i % 12)).to_radians().cos(),
  })

  for i, mean in smooth(samples, cutoff) { expect mean.is_near(samples[i].value / 2.0, 1e-12) }
}

test "equal values stay exactly as they are" {
  samples = [0.0, 0.0, 0.3, 359.9, 180.0].map(degrees => Sample {
    bearing: bearing_of(degrees),
    value: 25.1,
  })

  expect smooth(samples, each(5, 5000)).all(mean => mean == 25.1)
  expect smooth([], 5).is_empty()
}

// The samples are bunched within a few widths of each other, often across 0°.
test "agrees with weighing every pair of samples" (seed: u32) {
  var rng = random.new(seed)
  cutoff = rng.choice([5, 6, 50, 5000, rng.between(5, 5000)]) else never
  start = rng.choice([0.0, 180.0, 360.0 * rng.float()]) else never
  arc = (rng.choice([50.0, 500.0, 1800.0]) else never) / F64(cutoff)
  samples = List.filled_by(rng.between(1, 60), _ => {
    bearing = bearing_of(start + arc * (rng.float() - 0.5)).floor_mod(turn)
    Sample { bearing: bearing + turn * rng.between(-1, 1), value: rng.float() }
  })

  for i, mean in smooth(samples, cutoff) {
    weights = samples.sum(other => weight(samples[i].bearing, other.bearing, cutoff))
    values = samples.sum(other => weight(samples[i].bearing, other.bearing, cutoff) * other.value)
    expect mean.is_near(values / weights, 3e-15)
  }
}

// This is the worst case for the series, and for rounding in its sums.
test "a crowd of repeats pulls on a lone sample just as it should, from any distance" {
  (crowd, count) = (bearing_of(0.449), 20_000)
  lone = crowd + bearing_of(1.125 * F64(each(-14..=14)))
  samples = [Sample { bearing: lone, value: 0.0 }]
    + List.filled(count, Sample { bearing: crowd, value: 0.7 })
  pull = F64(count) * weight(lone, crowd, 50)
  means = smooth(samples, 50)
  expect means[0].is_near(0.7 * pull / (1.0 + pull), 1e-14)
  expect means[1].is_near(0.7 * F64(count) / (F64(count) + weight(lone, crowd, 50)), 1e-15)
}
