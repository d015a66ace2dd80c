#!/bin/sh
# Runs the built program, $PROGRAM, on sheets far larger than a bicycle's. It starts in an empty
# folder.
set -eu

cat > glossary.csv <<'END'
function,wire,labels,kind
,ground,地,common
brake,,刹车,brake cutoff
brake,signal,刹车信号,
brake,ground,,
reverse,,,
reverse,signal,,
reverse,ground,,
END

# Prints a sheet of two-pin brake plugs, given their count, label, direction and gender.
brakes() {
  echo 'connector,plug,gender,pin,label,direction,volts'
  for n in $(seq "$1"); do
    echo "P$n,SM-2,$4,1,$2,$3,0-5"
    echo "P$n,,,2,地,ground,"
  done
}

# Runs the job with these options, and checks its exit code and the report's first line.
expect_report() {
  expected=$1
  shift
  code=0
  "$PROGRAM" bicycle.csv controller.csv glossary.csv "$@" > report || code=$?
  actual="$code, $(head -n 1 report)"
  [ "$actual" = "$expected" ] || { echo "expected '$expected', but got '$actual'"; exit 1; }
}

# Checks how many of the last report's lines match a pattern.
expect_lines() {
  actual=$(grep -c -e "$2" report || true)
  [ "$actual" = "$1" ] || { echo "expected $1 lines like '$2', but got $actual"; exit 1; }
}

fits_directly='^  P[0-9]* -> P[0-9]*$'

brakes 200 'brake signal' out male > bicycle.csv
brakes 200 '刹车信号' in female > controller.csv
expect_report '0, Result: complete'
expect_lines 200 "$fits_directly"

# A shortage is the search's worst case, since it tries to move every other lever.
brakes 32 'brake signal' out male > bicycle.csv
brakes 30 '刹车信号' in female > controller.csv
expect_report '1, Result: INCOMPLETE'
expect_lines 30 "$fits_directly"

# Each plug needs a converter, and takes the first of a long drawer's that isn't used up.
brakes 200 'reverse signal' out male > bicycle.csv
brakes 200 'reverse signal' in female | sed 's/0-5$/0-3.3/' > controller.csv
echo 'converter,for,accepts,gives,count' > drawer.csv
for n in $(seq 300); do echo "D$n,reverse signal,0-5,0-3.3,1"; done >> drawer.csv
expect_report '1, Result: INCOMPLETE' --converters drawer.csv
expect_lines 200 '^  D\([0-9]*\): input from bicycle P\1:1, output to controller P\1:1$'

# Left out, the same plugs are all lost, and take no converter.
expect_report '1, Result: INCOMPLETE' --converters drawer.csv --without reverse
expect_lines 200 '^  reverse (P[0-9]*)$'
expect_lines 0 '->'
expect_lines 0 '^  D'

# Each brake's plug shows a second lever, and each other plug has a spare lead.
{
  echo 'connector,pin,label,direction,volts,use'
  for n in $(seq 200); do
    printf "B$n,%s\n" '1,brake signal' '2,brake ground' '3,brake ground' '4,,,,spare'
    printf "R$n,%s\n" '1,reverse signal' '2,地' '3,reverse signal,,,spare'
  done
} > bicycle.csv
expect_report '1, Result: INCOMPLETE'
expect_lines 200 '^    no signal wire was found'
expect_lines 0 '^  reverse ('

# A report that can't be written mustn't pass for a result.
code=0
"$PROGRAM" bicycle.csv controller.csv glossary.csv > /dev/full 2> error || code=$?
[ "$code" = 3 ] || { echo "expected exit code 3 on a full disk, but got $code"; exit 1; }
grep -q '^harness: the report was cut short' error
