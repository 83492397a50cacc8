#!/bin/sh
# Runs the built program, $PROGRAM, on books far larger than a shop's.
set -eu

# 3,000 materials, 300 limits and 600 bases, in a formula of 600 lines. Every material has 1% of
# "common", so that's the blend's level whatever the proportions are.
awk 'BEGIN {
  print "scale 0.001 g\nlimit 1% common"
  for (s = 0; s < 300; s++) print "limit 50% s" s
  for (m = 0; m < 3000; m++) {
    print "material m" m "\ndensity 0." 800 + m % 199 " g/ml\ncontains 0.5-1% common"
    for (k = 0; k < 10; k++) print "contains 0-" 1 + (m + k) % 7 ".25% s" (m * 7 + k * 29) % 300
  }
  for (b = 0; b < 600; b++) {
    print "blend b" b
    for (k = 0; k < 20; k++) print 1 + (b * 31 + k * 17) % 97 ".5 ml m" (b * 5 + k * 149) % 3000
    if (b >= 100) print "40 g b" b - 100
  }
  print "blend all"
  for (b = 0; b < 600; b++) print 1 + b % 13 " g b" b
}' > wide
"$PROGRAM" wide --make all --batch 1000 --more b599 > out
grep -Eq '^  common +1.0000% +1% +100.0%$' out
grep -Eq ' 1000.000 g$' out
grep -q '^Room for more b599: any amount' out

# Blends nested 50,000 deep, with 2^50,000 routes to the one material.
awk 'BEGIN {
  print "scale 0.01 g\nlimit 5% x\nmaterial b0\ncontains 2-5% x"
  for (b = 1; b <= 50000; b++) print "blend b" b "\n1 g b" b - 1 "\n2 g b" b - 1
}' > deep
"$PROGRAM" deep --make b50000 --batch 10 > out
grep -Eq '^  x +5.0000% +5% +100.0%$' out
