#!/bin/sh
set -e
# Runs the built program on about as many waypoints as the world has. They form one airway, with a
# single one-way segment in the middle.
count=300000
awk -v n=$count 'BEGIN { for (i = 0; i <= n; i++) printf "P%d.X 0 %.4f\n", i, i / 2000 }' > waypoints
awk -v n=$count 'BEGIN {
  for (i = n; i > 0; i--)
    printf "J1 P%d.X P%d.X %s FL100 FL400\n", i - 1, i, (i == n / 2 ? "oneway" : "both")
}' > airways

# Runs the program, saves what it prints in the files out and err, and checks its exit code.
expect_exit() {
  expected=$1
  shift
  code=0
  "$PROGRAM" -w waypoints -a airways "$@" > out 2> err || code=$?
  [ "$code" = "$expected" ] || { echo "$*: exit code $code, not $expected: $(head err)"; exit 1; }
}

expect_lines() {
  found=$(grep -cF -- "$3" "$2" || true)
  [ "$found" = "$1" ] || { echo "$2 has $found lines with '$3', not $1"; exit 1; }
}

expect_exit 0 "P0/FL200 J1 P$count"
expect_lines $count out FL200

# 150 degrees of the equator.
expect_lines 1 out "legs, 9006.1 NM"

expect_exit 1 "P$count/FL200 J1 P0"
expect_lines 1 err "error:"
expect_lines 1 err "runs against the one-way segment J1 P149999.X -> P150000.X"
[ ! -s out ]

expect_exit 1 --return "P0/FL200 J1 P$count"
expect_lines 1 err "error:"
expect_lines 1 err "runs against the one-way segment J1 P149999.X -> P150000.X"
[ ! -s out ]

expect_exit 1 --fit --return "P0/FL050 J1 P1/FL200 J1 P$count"
expect_lines 1 out "No way back"
expect_lines 1 out "No way back: leg P150000.X to P149999.X"

# Each of these hops is warned about its band, and only one has more to say on the way back.
awk 'BEGIN {
  printf "P125000/FL050"
  for (i = 125001; i <= 175000; i++) printf " DCT P%d", i
}' > route
expect_exit 0 --return < route
expect_lines 50000 err "is below the band"
expect_lines 1 err "runs against"

# A route of 100,000 tokens, with an error in every hop.
awk 'BEGIN { printf "P0/FL050"; for (i = 1; i <= 50000; i++) printf " J1 P%d", i }' > route
expect_exit 1 < route
expect_lines 50000 err "is below the band"

expect_exit 1 --fit < route
expect_lines 50000 err "is below the band"
expect_lines 1 out "Steady: P0/FL110 J1 P1 J1 P2 "

# A staircase of bands, 150,000 steps up and as many down. The levels stop at FL999.
awk -v n=$count 'BEGIN {
  for (i = 1; i <= n; i++)
    printf "J1 P%d.X P%d.X both FL000 FL%d\n", i - 1, i, 20 * (i <= n / 2 ? i : n + 1 - i)
}' > airways
expect_exit 1 --fit "P0/FL9000000 J1 P$count"
expect_lines 1 err "at most FL999"
[ ! -s out ]

expect_exit 1 --fit "P0/FL980 J1 P$count"
expect_lines 1 out "Steady: P0/FL020 J1 P$count"
expect_lines 1 out " J1 P48/FL980 J1 P299952/FL960 J1 "

# In the middle is a staircase of 48 levels, with 100 legs to a step. Its top is flattened a step at
# a time, until it's 100 NM long. On either side, each leg needs another level than the last.
awk -v n=$count 'BEGIN {
  for (i = 1; i <= n; i++) {
    step = 48 - int((i <= n / 2 ? n / 2 - i : i - 1 - n / 2) / 100)
    low = step > 0 ? 0 : i % 2
    printf "J1 P%d.X P%d.X both FL%d FL%d\n", i - 1, i, 20 * low, 20 * (step > 0 ? step : low)
  }
}' > airways
expect_exit 1 --fit "P0/FL980 J1 P$count"
expect_lines 1 out "Stepped: P0/FL020 J1 P1/FL000 J1 P2/FL020 J1 "
expect_lines 1 out " J1 P148300/FL640 J1 P151700/FL620 J1 "
expect_lines 1 out "9006.1 NM at another altitude"

sed -n 's/^Stepped: //p' out > route
expect_exit 0 < route
expect_lines 1 out "Total: 300,000 legs, 9006.1 NM"

expect_exit 0 --return < route
expect_lines 1 out "Total: 600,000 legs, 18012.2 NM"

# One hop flies through 100,000 namesakes, since the last is the nearest to its start.
awk 'BEGIN {
  print "A.X 0 0"
  for (i = 0; i <= 100000; i++) printf "Q.R%d 0 %.4f\n", i, 60 - i / 2000
}' > waypoints
awk 'BEGIN {
  print "J1 A.X Q.R0 both FL100 FL400"
  for (i = 1; i <= 100000; i++) printf "J1 Q.R%d Q.R%d both FL100 FL400\n", i - 1, i
}' > airways
expect_exit 0 --return "A/FL200 J1 Q"
expect_lines 1 err "warning:"
expect_lines 1 err "Q means Q.R100000, but the hop flies through Q.R0 first"
