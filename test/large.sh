#!/bin/sh
# Runs the built program, $PROGRAM, on books far larger than a shop's.
set -eu

# 3,000 materials, 300 limits and 600 bases, in a formula of 600 lines. Every material has 1% of
# "common", so that's the blend's level whatever the proportions are.
awk 'BEGIN {
  print "scale 0.001 g\nlimit 1% common"
  for (s = 0; s < 300; s++) print "limit 50% s" s
  for (m = 0; m < 3000; m++) {
    print "material m" m "\ndensity 0." 800 + m % 199 " g/ml\ncontains 0.5-1% common"
    for (k = 0; k < 10; k++) print "contains 0-" 1 + (m + k) % 7 ".25% s" (m * 7 + k * 29) % 300
  }
  for (b = 0; b < 600; b++) {
    print "blend b" b
    for (k = 0; k < 20; k++) print 1 + (b * 31 + k * 17) % 97 ".5 ml m" (b * 5 + k * 149) % 3000
    if (b >= 100) print "40 g b" b - 100
  }
  print "blend all"
  for (b = 0; b < 600; b++) print 1 + b % 13 " g b" b
}' > wide
"$PROGRAM" wide --make all --batch 1000 --more b599 > out
grep -Eq '^  common +1.0000% +1% +100.0%$' out
grep -Eq ' 1000.000 g$' out
grep -q '^Room for more b599: any amount' out

# In 1,000 steps, most of those lines come to nothing. Only a carrier can spare the steps for them.
"$PROGRAM" wide --make all --batch 1 --strength 10 --in m0 --every-line > out
[ "$(grep -c ' 0.000 g' out)" = 0 ]
grep -Eq '^  m0 .* 1.000 g  lowered$' out
code=0
"$PROGRAM" wide --make all --batch 1 --every-line > out 2> err || code=$?
[ "$code" = 2 ]
[ ! -s out ]
grep -q 'too small for --every-line' err

# Blends nested 50,000 deep, with 2^50,000 routes to the one material.
awk 'BEGIN {
  print "scale 0.01 g\nlimit 5% x\nmaterial b0\ncontains 2-5% x"
  for (b = 1; b <= 50000; b++) print "blend b" b "\n1 g b" b - 1 "\n2 g b" b - 1
}' > deep
"$PROGRAM" deep --make b50000 --batch 10 > out
grep -Eq '^  x +5.0000% +5% +100.0%$' out

# The strongest of 100 bases under 200 limits. Unrounded, every strength is exactly at
# the last two limits, which no rounding can be, so all 999 sheets are tried.
awk 'BEGIN {
  print "scale 0.001 g"
  for (s = 0; s < 198; s++) print "limit 50% s" s
  print "limit 1.0000001% x\nlimit 98.9999999% y"
  print "material oil\ncontains 1.0000001% x\ncontains 98.9999999% y"
  for (b = 0; b < 100; b++) {
    for (k = 0; k < 2; k++) {
      print "material m" b "-" k "\ncontains <100% " (b == 0 ? "x" : "y")
      for (s = 0; s < 198; s++) print "contains <0." 1 + (b * 31 + k * 17 + s) % 997 "% s" s
    }
    print "blend b" b "\n1 g m" b "-0\n" 1 + b "." 100003 + b * 7919 " g m" b "-1"
  }
  print "blend all\n10.000001 g b0\n9.999999 g b1"
  for (b = 2; b < 100; b++) print "10 g b" b
}' > tight
code=0
timeout 60 "$PROGRAM" tight --make all --batch 1000.003 --strength 10 --in oil > out || code=$?
[ "$code" = 1 ]
grep -q '^Strongest for this batch: none' out
