import random

// The filter as the drawing's owner wrote it.
fn weight(a: F64, b: F64, cutoff: Int) -> F64 {
  apart = (a - b).abs() % 360.0
  (-(pi * F64(cutoff) * min(apart, 360.0 - apart) / 360.0).powi(2) / 2.0.ln()).exp()
}

test "a wave that comes as often as the cutoff is halved" {
  cutoff = each(5, 50, 333)
  samples = List.filled_by(12 * cutoff, i => Sample {
    degrees: 30.0 * F64(i) / F64(cutoff),
    value: (30.0 * F64(i % 12)).to_radians().cos(),
  })

  for i, mean in smooth(samples, cutoff) { expect mean.is_near(samples[i].value / 2.0, 1e-12) }
}

test "equal values stay exactly as they are" {
  samples = [0.0, 0.0, 0.3, 359.9, 180.0].map(degrees => Sample { degrees, value: 25.1 })
  expect smooth(samples, each(5, 5000)).all(mean => mean == 25.1)
  expect smooth([], 5).is_empty()
}

// The directions are multiples of 2^-30, so that the model's differences are exact. They're bunched
// within a few widths of each other, often across 0°.
test "agrees with weighing every pair of samples" (seed: u32) {
  var rng = random.new(seed)
  cutoff = rng.choice([5, 6, 50, 5000, rng.between(5, 5000)]) else never
  start = rng.choice([0.0, 180.0, 360.0 * rng.float()]) else never
  arc = (rng.choice([50.0, 500.0, 1800.0]) else never) / F64(cutoff)
  samples = List.filled_by(rng.between(1, 60), _ => {
    degrees = start + arc * (rng.float() - 0.5) + 360.0 * F64(rng.between(-1, 1))
    Sample { degrees: degrees.ldexp(30).round().ldexp(-30), value: rng.float() }
  })

  for i, mean in smooth(samples, cutoff) {
    weights = samples.sum(other => weight(samples[i].degrees, other.degrees, cutoff))
    values = samples.sum(other => weight(samples[i].degrees, other.degrees, cutoff) * other.value)
    expect mean.is_near(values / weights, 3e-15)
  }
}

// This is the worst case for the series, and for rounding in its sums.
test "a crowd of repeats pulls on a lone sample just as it should, from any distance" {
  (crowd, count) = (0.4490234375, 20_000)
  lone = crowd + 1.125 * F64(each(-14..=14))
  samples = [Sample { degrees: lone, value: 0.0 }]
    + List.filled(count, Sample { degrees: crowd, value: 0.7 })
  pull = F64(count) * weight(lone, crowd, 50)
  means = smooth(samples, 50)
  expect means[0].is_near(0.7 * pull / (1.0 + pull), 1e-14)
  expect means[1].is_near(0.7 * F64(count) / (F64(count) + weight(lone, crowd, 50)), 1e-15)
}
