#!/bin/sh
# Tests the output and exit codes of the built program, $PROGRAM. It runs in an empty folder.
set -eu

# Takes an exit code, the expected output, and the program's arguments.
expect() {
  expected="$1: $2"
  shift 2
  code=0
  output=$("$PROGRAM" "$@" 2> err) || code=$?
  if [ "$code: $output" != "$expected" ]; then
    echo "$*: expected '$expected', but got '$code: $output' $(cat err)"
    exit 1
  fi
}

expect 1 '' q next
expect 0 '' q init
expect 0 'b.example 2027-03-01T00:00:00Z 0' q add b.example 2027-03-01
expect 0 'a.example 2027-03-01T00:00:00Z 0' q add a.example 2027-03-01T01:00:00+01:00
expect 0 'a.example 2027-03-01T00:00:00Z 0' q next
expect 0 'a.example 2027-03-02T00:00:00Z 1' q retry a.example 2027-03-02
expect 0 'b.example 2027-03-01T00:00:00Z 0' q remove b.example
expect 0 'a.example 2027-03-02T00:00:00Z 1' q next
expect 0 'a.example 2027-03-02T00:00:00Z 1' --now 2027-03-01 q due +1d
expect 1 '' q show b.example
expect 2 '' q add 'two words' 2027-03-01
expect 2 '' q add "$(printf 'not\377utf8')" 2027-03-01

# Lost output has a code of its own, since 1 to 4 would tell a script to repeat the retry.
code=0
"$PROGRAM" q retry a.example 2027-03-03 > /dev/full 2> err || code=$?
[ "$code" = 6 ] || { echo "lost output: expected 6, but got $code"; exit 1; }
grep -q 'the command was carried out, but its output was lost' err
expect 0 'a.example 2027-03-03T00:00:00Z 2' q next

[ "$(ls -A q)" = pages ]
