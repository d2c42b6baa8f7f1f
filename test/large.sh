#!/bin/sh
# Runs the built program, $PROGRAM, on a million points, and checks what it prints with awk.
set -eu

# Checks that the file's zone is certified and holds every point, and that its gap is at most $2. Any
# more arguments are the options.
check() {
  file=$1 limit=$2
  shift 2
  [ $# != 0 ] || set -- --tolerance 1e-8
  timeout 60 "$PROGRAM" "$file" "$@" > report
  awk -v limit="$limit" '
    BEGIN { degree = atan2(0, -1) / 180 }
    FILENAME == "report" { if (FNR <= 5) printed[FNR] = $NF + 0; next }
    {
      x = $2 * cos($1 * degree) - printed[1]
      y = $2 * sin($1 * degree) - printed[2]
      distance = sqrt(x * x + y * y)
      if (distance > printed[3] || distance < printed[4]) { print "outside the zone: " $0; exit 1 }
    }
    END { if (printed[5] > limit + 0) { print "the gap is too wide: " printed[5]; exit 1 } }
  ' report "$file"
}

# A noisy part with seven lobes, 3 off center. Around its true center, the gap is under 0.021.
awk 'BEGIN {
  srand(1); pi = atan2(0, -1)
  for (i = 0; i < 1000000; i++) {
    angle = 2 * pi * i / 1000000
    radius = 25 + 0.01 * cos(7 * angle) + 0.001 * rand()
    x = 3 + radius * cos(angle); y = radius * sin(angle)
    printf "%.9f %.9f\n", atan2(y, x) * 180 / pi, sqrt(x * x + y * y)
  }
}' > lobed
check lobed 0.02100001
check lobed 0.0213 --tolerance 0.0003 --decimals 4

# Radii scattered down to nothing, as from the wrong column, have a great many locally best centers.
awk 'BEGIN {
  srand(2)
  for (i = 0; i < 1000000; i++) printf "%.9f %.9f\n", 360 * rand(), 0.000001 + 25 * rand()
}' > scattered
check scattered 25.000001

# One wild reading makes rings all around a part nearly tie, the more so the less noise it has.
# This writes a reading of $1 after $2 good ones, which have up to $3 of noise.
wild() {
  awk -v wild="$1" -v count="$2" -v noise="$3" 'BEGIN {
    srand(3)
    for (i = 0; i < count; i++) printf "%.9f %.4f\n", 360 * i / count, 25 + noise * rand()
    print 33, wild
  }' > wild
}
wild 250 1440 0
check wild 50
wild 0.001 36000 0.002
check wild 25.001

# Three angles are too few, however many times around the part they're measured.
awk 'BEGIN { for (i = 0; i < 1000000; i++) printf "%.1f %.3f\n", 0.1 + 120 * i, 25 + i % 7 / 1000 }' > three
code=0
timeout 60 "$PROGRAM" three --tolerance 1e-8 > report 2> refusal || code=$?
[ "$code" = 3 ]
[ ! -s report ]
grep -q '4 different angles .* the file has 3\.' refusal
