#!/bin/sh
# Runs the built program, $PROGRAM, with its real Python, on the example book.
set -eu
example=$(dirname "$0")/../example

# Saves what the program prints in the files out and err, and checks its exit code.
expect_exit() {
  expected=$1
  shift
  code=0
  "$PROGRAM" "$example/shop.txt" "$@" > out 2> err || code=$?
  [ "$code" = "$expected" ] || { echo "$*: exit code $code, not $expected: $(cat err)"; exit 1; }
}

expect_exit 0 "$example/limits.txt" --make Evening --batch 30 --more "Rose otto"
diff "$example/evening.out" out

expect_exit 0 "$example/limits.txt" "$example/products.txt" --make "Chypre base" --batch 30 \
  --for "Body oil" --strength 8 --in Jojoba
diff "$example/body_oil.out" out

expect_exit 1 "$example/limits.txt" --make Evening --batch 1 --every-line
grep -q '^  Rose otto    0.01 g       0.11 g  raised$' out
grep -q '^FAIL: over the limit for methyl eugenol' out

expect_exit 1 "$example/limits.txt" --make Souk --batch 30
grep -q '^FAIL: no composition data for Market amber' out

expect_exit 1 "$example/limits.txt" --make "Spice base" --batch 30
grep -q '^FAIL: over the limit for eugenol; methyl eugenol' out

# The limits were forgotten.
expect_exit 2 --make Evening --batch 30
grep -q 'needs a line like' err
[ ! -s out ]

# A blend that passes doesn't exit with 0 if its sheet was lost.
if [ -w /dev/full ]; then
  code=0
  "$PROGRAM" "$example/shop.txt" "$example/limits.txt" --make Evening --batch 30 > /dev/full 2> err \
    || code=$?
  [ "$code" = 3 ] || { echo "a full disk: exit code $code, not 3: $(cat err)"; exit 1; }
fi
