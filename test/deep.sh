#!/bin/sh
# Runs the built program, $PROGRAM, on a loop that makes addresses longer, beside one very deep
# rule, as a crawler that's caught in the loop leaves behind. Each run takes a second or two.
set -eu

# Takes the deep rule's from, and any other rules.
flatten() {
  printf 'from,to\n/*,/en/*\n%s,https://b.test/\n%s\n' "$1" "${2-}" > rules
  seq -f '/shop/%g' 20000 > old
  : > live
  code=0
  timeout 30 "$PROGRAM" --site https://a.test --old old rules live > redirects 2> report || code=$?
  test "$code" = 1 || { echo "expected exit code 1, but got $code (124 is a timeout)"; exit 1; }
  test "$(grep -c '^loop:' report)" = 1
  test "$(grep -c '^  catches /shop/' report)" = 20000
}

# Prints /en this many times.
deep() { printf '/en%.0s' $(seq "$1"); }

echo "An exact rule that's 500 folders deep"
flatten "$(deep 500)/old"

echo "A prefix rule that's as deep"
flatten "$(deep 500)/old/*"

echo "One on another host"
flatten "https://c.test$(deep 500)/*"

echo "One that has the addresses' folder, beside rules that have their names"
flatten "$(deep 500)/shop/old" "$(seq 20000 | sed 's|.*|/old/shop/&,/shop/&|')"
