#!/bin/sh
# Runs each command on 100,000 certificates, many of them tied, and compares the order with sort's.
set -eu
export LC_ALL=C

awk -v count="${COUNT:-100000}" 'BEGIN {
  for (n = 0; n < count; n++)
    printf "host%d.example %d-%02d-01T00:00:00Z\n", n, 2027 + n * 7919 % 97, 1 + n % 12
}' > entries
sed 's/$/ 0/' entries | sort -k2,2 -k1,1 > expected

"$PROGRAM" q init
"$PROGRAM" q import < entries
"$PROGRAM" q list > listed
cmp listed expected
"$PROGRAM" q due 2030-12-31 > due
awk '$2 < "2031"' expected | cmp - due

# Work through the first few, by removing one and putting off the next in turn.
head -n 20 expected | while read -r name rest && read -r later _; do
  [ "$("$PROGRAM" q next)" = "$name $rest" ]
  "$PROGRAM" q remove "$name" > /dev/null
  "$PROGRAM" q retry "$later" 2200-01-01 > /dev/null
  [ "$("$PROGRAM" q show "$later")" = "$later 2200-01-01T00:00:00Z 1" ]
done

"$PROGRAM" q add urgent.example 2000-01-01 > added
"$PROGRAM" q next | cmp - added
"$PROGRAM" q check
