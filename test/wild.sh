#!/bin/sh
# Gives the built program half a minute for each large file with one wild reading. Such a reading
# makes rings all around a part nearly tie, the more so the less noise the part has.
. "$(dirname "$0")/helpers.sh"
seconds=30

# Writes $1 readings at even angles, of a part that's $2 off center, with up to $3 counts of noise
# either way. The one at 120° is multiplied by $4. The gauge reads to $5 places, or else to 4.
part() {
  echo "part $*"
  awk -v count="$1" -v offset="$2" -v noise="$3" -v slip="$4" -v places="${5:-4}" 'BEGIN {
    srand(1); pi = atan2(0, -1)
    for (i = 0; i < count; i++) {
      radius = 25 + offset * cos(2 * pi * i / count - 1)
      radius += (int(rand() * (2 * noise + 1)) - noise) / 10 ^ places
      printf "%.5f %." places "f\n", 360 * i / count, radius * (i == int(count / 3) ? slip : 1)
    }
  }' > part
}

# The answer is a certified zone, or a refusal that names the wild line.
check() {
  part "$@"
  run part --tolerance 0.0003
  if [ "$code" = 3 ]; then expect_refusal "(line $(($1 / 3 + 1)))"; else expect_zone part; fi
}

# Here a wild radius of $3 repeats an angle, after $1 good readings with $2 counts of noise. The
# answer has to be a zone, whose gap is at most $4.
check_repeat() {
  part "$1" 0 "$2" 1
  echo 33 "$3" >> part
  run part --tolerance 1e-8
  expect_zone part
  expect_gap "gap <= $4"
}

check_repeat 1440 0 250 50
check_repeat 36000 10 0.001 25

check 36000 0.01 0 10
check 360000 0 2 10

# The time mustn't hang on how wild the reading is, how well the part is centered, or its noise.
for slip in 0.001 0.1 1.01 3 4 10 100 1000; do
  for offset in 0 0.01 3; do
    for noise in 0 1 20; do check 36000 $offset $noise $slip; done
    check 36000 $offset 0 $slip 12
  done
done

check 1000000 0 2 10
