#!/bin/sh
# Filters up to a million points with the built program, $PROGRAM, which has a minute for each file.
set -eu

# Filters the file at $2, and checks that its gap is then certified, and is from $3 to $4.
check_filtered() {
  timeout 60 "$PROGRAM" "$1" --tolerance 1e-8 --filter "$2" --limit "$4" > report
  awk -v least="$3" '$1 == "gap" { gap = $2 } END { exit !(gap >= least + 0) }' report
}

# A noisy part with seven lobes, 3 off center.
awk 'BEGIN {
  srand(1); pi = atan2(0, -1)
  for (i = 0; i < 1000000; i++) {
    angle = 2 * pi * i / 1000000
    radius = 25 + 0.01 * cos(7 * angle) + 0.001 * rand()
    x = 3 + radius * cos(angle); y = radius * sin(angle)
    printf "%.9f %.9f\n", atan2(y, x) * 180 / pi, sqrt(x * x + y * y)
  }
}' > lobed

# The lowest filter leaves 2^-1.96 of the seven lobes' 0.02. The highest leaves them whole, and takes
# off most of the noise.
check_filtered lobed 5 0.0051 0.0052
check_filtered lobed 5000 0.02 0.0203

# An oval that is measured over and over, at four pairs of angles that are just near enough.
awk 'BEGIN {
  for (i = 0; i < 1000000; i++) printf "%.3f %.3f\n", 90 * i + int(i / 4) % 2 * 0.012, 25 + i % 2 * 0.002
}' > repeated
check_filtered repeated 5000 0.002 0.002

# The ticket's speck: one among 3,600 points puts a good part over its limit, unless it's filtered.
awk 'BEGIN {
  for (i = 0; i < 3600; i++) print i / 10, 25 + 0.001 * cos(i * atan2(0, -1) / 900) + (i == 0) * 0.02
}' > specked
code=0
"$PROGRAM" specked --tolerance 1e-8 --limit 0.003 > report || code=$?
[ "$code" = 5 ]
check_filtered specked 50 0.002 0.003
