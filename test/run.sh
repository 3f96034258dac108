#!/bin/sh
# Runs the built program, $PROGRAM, on the example and on very long logs.
set -e
example="$(dirname "$0")/../example"

# Judges the example's load by this log, into the file out, and checks the exit code. Any
# options come in a third argument.
judge() {
  code=0
  "$PROGRAM" "$example/schedule.csv" "$1" "$example/maturity.csv" "$example/pieces.csv" $3 \
    > out 2>&1 || code=$?
  [ "$code" = "$2" ] || { echo "$1: expected exit code $2, but got $code: $(cat out)"; exit 1; }
}

# The same for the example's load of cones on shelves, which is never all in range.
judge_shelves() {
  code=0
  "$PROGRAM" "$example/schedule.csv" "$1" "$example/maturity.csv" "$example/cone_pieces.csv" \
    --cones "$example/cones.csv" --shelves "$example/shelves.csv" > out 2>&1 || code=$?
  [ "$code" = 1 ] || { echo "$1: expected exit code 1, but got $code: $(cat out)"; exit 1; }
}

expect_line() {
  grep -qx -- "$1" out || { echo "expected '$1', but got: $(cat out)"; exit 1; }
}

judge "$example/log.csv" 1
diff "$example/report.txt" out
judge_shelves "$example/log.csv"
diff "$example/cone_report.txt" out

judge missing.csv 2
expect_line 'kiln-verdict: missing.csv: no such file or folder'

# A million readings: the same firing read every second, by a logger that was left on for 11 days.
awk -F '[:,]' '
  function put(degrees) { printf "%d:%02d:%02d,%.2f\n", t / 3600, t / 60 % 60, t % 60, degrees; t++ }
  NR == 1 { print; next }
  {
    end = $1 * 3600 + $2 * 60
    while (t < end) put(last + ($3 - last) * (t - start) / (end - start))
    start = end; last = $3
  }
  END { while (t < 1000000) put(20 + (last - 20) * exp((start - t) / 20000)) }
' "$example/log.csv" > long.csv
judge long.csv 1
expect_line 'stoneware mugs: in range'
expect_line 'runny blue bowls: overfired'
expect_line '  top hold: held 0:15 of the 0:30 it needs'
judge_shelves long.csv
expect_line '  witness 6 fits; offsets from -27 to -11 would fit'
expect_line 'planters: uncertain'

# The same, with two readings in every three false. Then with an hour of them at the peak.
limits='--min-reading 1 --max-reading 1400'
awk -F , 'NR % 3 == 2 || NR == 1 { print; next } { print $1 "," (NR % 3 ? 0 : 9999) }' \
  long.csv > false.csv
judge false.csv 1 "$limits"
expect_line 'Peak 1220°, recorded heat 87.47'
expect_line 'False readings: 666666'
expect_line 'stoneware mugs: in range'
sed '/^10:/s/,.*/,2047/' false.csv > unplugged.csv
judge unplugged.csv 1 "$limits"
expect_line 'stoneware mugs: uncertain'

# The same firing, from a logger that wavers by up to a degree.
awk -F , 'NR == 1 { print; next } { printf "%s,%.2f\n", $1, $2 + NR * 37 % 201 / 100 - 1 }' \
  long.csv > rippling.csv
judge rippling.csv 1
expect_line 'stoneware mugs: in range'
expect_line 'runny blue bowls: overfired'
expect_line 'porcelain vase: underfired'

# A million readings in one hold, from a kiln that dips out of tolerance every other second.
awk 'BEGIN {
  print "time,temperature"
  for (t = 0; t < 1000000; t++) {
    degrees = t < 24000 ? 20 + t / 20 : t % 2 ? 1213 : 1217
    printf "%d:%02d:%02d,%.2f\n", t / 3600, t / 60 % 60, t % 60, degrees
  }
}' > dipping.csv
judge dipping.csv 1
expect_line 'stoneware mugs: overfired'

# A million readings in the hold after the drop, which is kept 8° high. Every seventh is blank, the
# kiln swings out of its level each hour, and the last row is cut off.
head -n 40000 long.csv > high.csv
awk 'BEGIN {
  for (t = 39999; t < 1000000; t++) {
    degrees = t % 3600 < 300 ? 1058 + 9 * sin(t / 10) : 1058
    printf "%d:%02d:%02d,%s\n", t / 3600, t / 60 % 60, t % 60, t % 7 ? sprintf("%.2f", degrees) : ""
  }
  printf "277:46:40,10"
}' >> high.csv
judge high.csv 1
expect_line 'The last row looks cut off, and was left out.'
expect_line 'drop hold .* ran long, overshot.*'
