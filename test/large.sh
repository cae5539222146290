#!/bin/sh
# Runs each command on 100,000 certificates, many of them tied, and compares the order with sort's.
set -eu
export LC_ALL=C

awk -v count="${COUNT:-100000}" 'BEGIN {
  for (n = 0; n < count; n++)
    printf "host%d.example %d-%02d-01T00:00:00Z\n", n, 2027 + n * 7919 % 97, 1 + n % 12
}' > entries
sed 's/$/ 0/' entries | sort -k2,2 -k1,1 > expected

"$PROGRAM" q init
"$PROGRAM" q import < entries
"$PROGRAM" q list > listed
cmp listed expected
"$PROGRAM" q due 2030-12-31 > due
awk '$2 < "2031"' expected | cmp - due

# Work through the first few, by removing one and putting off the next in turn.
head -n 20 expected | while read -r name rest && read -r later _; do
  [ "$("$PROGRAM" q next)" = "$name $rest" ]
  "$PROGRAM" q remove "$name" > /dev/null
  "$PROGRAM" q retry "$later" 2200-01-01 > /dev/null
  [ "$("$PROGRAM" q show "$later")" = "$later 2200-01-01T00:00:00Z 1" ]
done

"$PROGRAM" q add urgent.example 2000-01-01 > added
"$PROGRAM" q next | cmp - added
"$PROGRAM" q check

# As many again, with expiries, half of which have passed.
awk '{ printf "x%s %s %d-01-01T00:00:00Z\n", $1, $2, NR % 2 ? 2200 + NR % 89 : 1900 + NR % 83 }' \
  entries > with_expiries
"$PROGRAM" q import < with_expiries
awk '{ print $1, $2, 0, $3 }' with_expiries | sort -k4,4 -k1,1 > by_expiry
"$PROGRAM" q expiring 9999-12-31 | cmp - by_expiry
"$PROGRAM" q expiring --now 2100-01-01 > expired
awk '$4 < "2100"' by_expiry | cmp - expired

name=xhost0.example
[ "$("$PROGRAM" q retry $name --now 2100-01-01)" = "$name 2100-01-01T01:00:00Z 1 2201-01-01T00:00:00Z" ]
"$PROGRAM" q renewed $name +3d --now 1800-01-01 > renewed
"$PROGRAM" q expiring 1899-01-01 | cmp - renewed
"$PROGRAM" q next | cmp - renewed

# A first expiry keeps the deadline. One that's ahead and earlier than the deadline brings it forward.
name=host96.example
was=$("$PROGRAM" q show $name)
[ "$("$PROGRAM" q set-expiry $name 2300-01-01)" = "$was 2300-01-01T00:00:00Z" ]
"$PROGRAM" q set-expiry $name +1d --now 1700-01-01 > corrected
"$PROGRAM" q expiring 1799-01-01 | cmp - corrected
"$PROGRAM" q next | cmp - corrected
"$PROGRAM" q check
