#!/bin/sh
# Filters up to a million points with the built program.
. "$(dirname "$0")/helpers.sh"

# Filters the file $1 at $2, and checks that its gap is then certified, is at least $3, and is
# within a limit of $4.
check_filtered() {
  run "$1" --tolerance 1e-8 --filter "$2" --limit "$4"
  expect_code 0
  expect_gap "gap >= $3"
}

# The lowest filter leaves 2^-1.96 of the seven lobes' 0.02. The highest leaves them whole, and takes
# off most of the noise.
lobed_part > lobed
check_filtered lobed 5 0.0051 0.0052
check_filtered lobed 5000 0.02 0.0203

# An oval that is measured over and over, at four pairs of angles that are just near enough.
awk 'BEGIN {
  for (i = 0; i < 1000000; i++) printf "%.3f %.3f\n", 90 * i + int(i / 4) % 2 * 0.012, 25 + i % 2 * 0.002
}' > repeated
check_filtered repeated 5000 0.002 0.002

# One speck among 3,600 points puts a good part over its limit, unless it's filtered.
awk 'BEGIN {
  for (i = 0; i < 3600; i++) print i / 10, 25 + 0.001 * cos(i * atan2(0, -1) / 900) + (i == 0) * 0.02
}' > specked
run specked --tolerance 1e-8 --limit 0.003
expect_code 5
check_filtered specked 50 0.002 0.003
