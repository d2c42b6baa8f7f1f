#!/bin/sh
# Runs the built program on a million points, and checks what it prints with awk.
. "$(dirname "$0")/helpers.sh"

lobed_part > lobed
run lobed --tolerance 1e-8
expect_zone lobed
expect_gap 'gap <= 0.02100001'

run lobed --tolerance 0.0003 --decimals 4
expect_zone lobed
expect_gap 'gap <= 0.0213'

# Radii scattered down to nothing, as from the wrong column, have a great many locally best centers.
awk 'BEGIN {
  srand(2)
  for (i = 0; i < 1000000; i++) printf "%.9f %.9f\n", 360 * rand(), 0.000001 + 25 * rand()
}' > scattered
run scattered --tolerance 1e-8
expect_zone scattered
expect_gap 'gap <= 25.000001'

# Three angles are too few, however many times around the part they're measured.
awk 'BEGIN { for (i = 0; i < 1000000; i++) printf "%.1f %.3f\n", 0.1 + 120 * i, 25 + i % 7 / 1000 }' > three
run three --tolerance 1e-8
expect_refusal '4 different angles .* the file has 3\.'
