#!/bin/sh
# Runs the built program, $PROGRAM, on a city's network, the largest cables and a very long ring.
set -eu

# Saves what the program prints in the files out and err, and checks its exit code.
run() {
  expected_code=$1
  shift
  code=0
  "$PROGRAM" "$@" > out 2> err || code=$?
  if [ "$code" != "$expected_code" ]; then
    echo "$*: expected exit code $expected_code, but got $code: $(head -n 5 err)"
    exit 1
  fi
}

expect_lines() {
  count=$(grep -c -- "$3" "$2") || true
  [ "$count" = "$1" ] || { echo "expected $1 lines with '$3' in $2, but found $count"; exit 1; }
}

cat > common <<'END'
colors TIA Blue Orange Green Brown Slate White Red Black Yellow Violet Rose Aqua
defaults attenuation 0.35dB/km splice-loss 0.1dB limit 28dB
office CO
END

# Each of 20 feeders has 144 fibers, and each fiber is split among 32 homes.
awk 'BEGIN {
  for (f = 1; f <= 20; f++) {
    print "closure Hub" f
    print "cable F" f " from CO to Hub" f " length 8km fibers 144 per-tube 12 colors TIA"
    for (n = 1; n <= 144; n++) {
      id = f "." n
      print "closure Street" id
      print "splitter S" id " at Hub" f " outputs 32 loss 17dB"
      print "cable D" id " from Hub" f " to Street" id " length 900m fibers 36 per-tube 6 colors TIA"
      print "splice F" f ":" n " to S" id ":in at Hub" f
      print "splice S" id ":1-32 to D" id ":1-32 at Hub" f
      print "spare D" id ":33-36"
      for (h = 1; h <= 32; h++) {
        home = "H" id "." h
        print "premises " home
        print "cable " home " from Street" id " to " home " length 100m fibers 1 per-tube 1 colors TIA"
        print "splice D" id ":" h " to " home ":1 at Street" id
        print "customer " home " on " home ":1 at " home
      }
    }
  }
}' > city
run 0 report common city
expect_lines 2900 out '^Splice sheet: '
expect_lines 92160 out ' 20\.450  28\.000 *7\.550  ok$'
expect_lines 1 out '^187200 in service, 0 idle, 11520 spare, 0 stranded$'
run 0 sheets --short common city
expect_lines 2900 out '^Splice sheet: '
expect_lines 20 out '^  F[0-9]*  *92  Black  Black  *<->  '
expect_lines 2880 out '^  D[0-9.]*  *1  BL  *BL  *<->  '
run 0 paths common city
expect_lines 92160 out '^  fiber .* 20\.450$'

# The same city, with its homes and one color named in Hebrew.
sed 's/ H\([0-9]\)/ בית\1/g' city > hebrew_city
sed 's/Blue/כחול/' common > hebrew_common
mark=$(printf '\342\200\216')
run 0 report hebrew_common hebrew_city
expect_lines 92160 out "^  ${mark}בית[0-9.]*$mark .* ok$"
expect_lines 92160 out "<->  ${mark}בית[0-9.]*$mark  *1  ${mark}כחול$mark  ${mark}כחול$mark "

# The largest count, length and attenuation that a plan can give.
awk 'BEGIN {
  printf "colors Many"
  for (n = 1; n <= 400; n++) printf " c%d", n
  print "\nclosure A\nclosure B"
  rest = " length 10000km attenuation 1000dB/km fibers 100000 colors Many per-tube "
  print "cable F from CO to A" rest 400
  print "cable D from A to B" rest 250
  print "splice F:1-100000 to D:1-100000 at A loss 1000dB"
  print "customer Far on D:100000 at B"
}' > widest
run 1 report common widest
expect_lines 1 out 'F  *100000  c250  c400  *<->  D  *100000  c400  c250  *Far$'
expect_lines 1 out ' 20001000\.000 .* OVER$'
expect_lines 2 out '^Warning: the plan has 1 customer over the limit\. '

# The longest sequence that a cable can use, in which all but the last color share their codes.
awk 'BEGIN {
  printf "colors Most"
  for (n = 1; n < 100000; n++) printf " c%d", n
  print " Last\nclosure A\nclosure B"
  print "cable F from CO to A length 1km fibers 100000 colors Most per-tube 100000"
  print "cable D from A to B length 1km fibers 100000 colors Most per-tube 1"
  print "splice F:1-100000 to D:1-100000 at A"
}' > colorful
run 0 sheets --short common colorful --closure A
expect_lines 99999 out '^  F  *\([0-9]*\)  C1  *c\1  *<->  D  *\1  c\1  *C1  '
expect_lines 1 out '^  F  *100000  C1  *LA  *<->  D  *100000  LA  *C1  '

awk 'BEGIN {
  size = 50000
  for (n = 0; n < size; n++) {
    print "closure C" n
    print "cable R" n " from C" n " to C" (n + 1) % size " length 1m fibers 1 per-tube 1 colors TIA"
    print "splice R" n ":1 to R" (n + 1) % size ":1 at C" (n + 1) % size
  }
}' > ring
run 1 check common ring
expect_lines 1 err 'the plan has 1 splicing loop, 50,000 stranded fibers$'
run 1 sheets common ring
expect_lines 50000 out '^Warning: the plan has 1 splicing loop, 50,000 stranded fibers\. '

# One cable is opened 50,000 times, from its far end back. Its first fiber is cut and joined again at
# each opening, and its second passes them all.
awk 'BEGIN {
  size = 50000
  print "closure End"
  print "cable D from CO to End length " size + 1 "m fibers 2 per-tube 2 colors TIA"
  for (n = size; n >= 1; n--) {
    print "closure C" n
    print "opening D at C" n " distance " n "m"
    print "splice D:1 to D:far:1 at C" n " loss 0dB"
  }
  print "customer Joined on D:1 at End\ncustomer Whole on D:2 at End"
}' > openings
run 0 report common openings
expect_lines 50000 out '^  D  *2  Blue  Orange  *yes$'
expect_lines 1 out 'Joined  *50001 m  17\.501  (50000) 0\.000 .* ok$'
expect_lines 1 out 'Whole  *50001 m  17\.501  *(0) 0\.000 .* ok$'
expect_lines 1 out '^50002 in service, 0 idle, 0 spare, 0 stranded$'

# Every fiber of the largest cable passes one opening, and is cut at the next.
head -n 3 widest > tapped
cat >> tapped <<'END'
closure C
cable F from CO to C length 10000km fibers 100000 colors Many per-tube 400
opening F at A distance 0.001m
opening F at B distance 9999.999999km
splice F:1-50000 to F:far:50001-100000 at B
splice F:50001-99999 to F:far:1-49999 at B
END
run 0 sheets common tapped --closure A
expect_lines 250 out '^  F  *[0-9]*-[0-9]*  c[0-9]*  *c1  *c400  *no$'
run 0 report common tapped
expect_lines 1 out '^0 in service, 199999 idle, 0 spare, 0 stranded, 1 dead$'
