# What the scripts share. Each runs in an empty folder, with the built program's path in $PROGRAM.
set -eu

# The longest that one run may take.
seconds=60

fail() {
  echo "$*"
  exit 1
}

# Runs the program. Leaves what it prints in the files out and err, and its exit code in $code,
# which is 124 if it took too long.
run() {
  ran=$* code=0
  timeout "$seconds" "$PROGRAM" "$@" > out 2> err || code=$?
}

expect_code() {
  [ "$code" = "$1" ] || fail "$ran: expected exit code $1, but got $code: $(cat err)"
}

# The file $1 has a line that matches the pattern $2.
expect_text() {
  grep -q -- "$2" "$1" || fail "$ran: expected '$2' in $1, but got: $(head -n 20 "$1")"
}

# The run was refused, with no zone, for a reason that matches $1.
expect_refusal() {
  expect_code 3
  [ ! -s out ] || fail "$ran: a refusal printed a report"
  expect_text err "$1"
}

# The run gave a certified zone that counts and holds every point of the file $1.
expect_zone() {
  expect_code 0
  awk '
    BEGIN { degree = atan2(0, -1) / 180 }
    FILENAME == "out" {
      if (FNR <= 5) printed[FNR] = $NF + 0
      if ($2 == "points,") count = $1
      next
    }
    {
      x = $2 * cos($1 * degree) - printed[1]
      y = $2 * sin($1 * degree) - printed[2]
      distance = sqrt(x * x + y * y)
      if (distance > printed[3] || distance < printed[4]) { print "outside the zone: " $0; exit 1 }
    }
    END { if (FNR != count) exit 1 }
  ' out "$1" || fail "$ran: the zone isn't true of all the points"
}

# The last gap that the run printed passes a test in awk, such as 'gap <= 0.02'.
expect_gap() {
  awk '$1 == "gap" { gap = $2 + 0; found = 1 } END { exit !(found && '"$1"') }' out \
    || fail "$ran: expected $1, but got: $(grep '^gap' out)"
}

# Prints a million readings of a noisy part with seven lobes, 3 off center. The lobes make a gap of
# 0.02, and the noise adds less than 0.001.
lobed_part() {
  awk 'BEGIN {
    srand(1); pi = atan2(0, -1)
    for (i = 0; i < 1000000; i++) {
      angle = 2 * pi * i / 1000000
      radius = 25 + 0.01 * cos(7 * angle) + 0.001 * rand()
      x = 3 + radius * cos(angle); y = radius * sin(angle)
      printf "%.9f %.9f\n", atan2(y, x) * 180 / pi, sqrt(x * x + y * y)
    }
  }'
}
