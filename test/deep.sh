#!/bin/sh
# Runs the built program, $PROGRAM, on a loop that makes addresses longer, beside one very deep
# rule, as a crawler that's caught in the loop leaves behind. Each run takes a second or two.
set -eu
. "$(dirname "$0")/flatten.sh"

max_seconds=30

# Takes the deep rule's from, and any other rules.
expect_one_loop_beside() {
  printf 'from,to\n/*,/en/*\n%s,https://b.test/\n%s\n' "$1" "${2-}" > rules
  seq -f '/shop/%g' 20000 > old
  : > live
  flatten 1 --old old
  test "$(grep -c '^loop:' report)" = 1
  test "$(grep -c '^  catches /shop/' report)" = 20000
}

# Prints /en this many times.
deep() { printf '/en%.0s' $(seq "$1"); }

echo "An exact rule that's 500 folders deep"
expect_one_loop_beside "$(deep 500)/old"

echo "A prefix rule that's as deep"
expect_one_loop_beside "$(deep 500)/old/*"

echo "One on another host"
expect_one_loop_beside "https://c.test$(deep 500)/*"

echo "One that has the addresses' folder, beside rules that have their names"
expect_one_loop_beside "$(deep 500)/shop/old" "$(seq 20000 | sed 's|.*|/old/shop/&,/shop/&|')"
