#!/bin/sh
# Runs the built program, $PROGRAM, on maps with very many folders. Each run takes a few seconds.
set -eu
. "$(dirname "$0")/flatten.sh"

echo "10,000 prefix rules and 100,000 live pages, which are all in the even folders"
{ echo from,to; seq 0 9999 | awk '{ print "/old/" $1 "/*,/new/" $1 "/*" }'; } > rules
seq 0 99999 | awk '{ print "/new/" ($1 % 5000 * 2) "/posts/" $1 }' > live
flatten 1
test "$(grep -c '^dead end: /new/[0-9]*[13579]/\* ' report)" = 5000
test "$(grep -c '^no index: /new/[0-9]*[02468]/ ' report)" = 5000
grep -q ' 5,000 dead ends$' report

echo "One live page that's 100,000 folders deep"
printf 'from,to\n/old/*,/new/*\n' > rules
seq 100000 | awk '{ printf "/new" }' > live
flatten 0
grep -q '^no index: /new/ ' report
