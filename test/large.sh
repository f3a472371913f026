#!/bin/sh
# Runs the built program, $PROGRAM, on large maps, and compares all of its redirects.
set -eu
. "$(dirname "$0")/flatten.sh"

# Prints a header, and then the given row for each number below 20,000, which awk calls $1.
rows() {
  echo from,to
  seq 0 19999 | awk "{ print $1 }"
}

echo "Three redesigns, the second of them by a prefix rule"
rows '"/v0/" $1 ",/v1/" $1 "#top\n/v2/" $1 ",/v3/" $1' > rules
echo '/v1/*,/v2/*' >> rules
{ echo /v2/; seq -f '/v3/%g' 0 19999; } > live
flatten 0
{
  rows '"@/v0/" $1 ",@/v3/" $1 "#top\n@/v2/" $1 ",@/v3/" $1'
  echo '@/v1/,@/v2/'
} | sed 's|@|https://a.test|g' | cmp - redirects

echo "The same with --paths"
mv redirects full_redirects
mv report full_report
flatten 0 --paths
sed 's|https://a.test||g' full_redirects | cmp - redirects
cmp full_report report

echo "One long chain"
rows '"/" $1 ",/" ($1 + 1)' > rules
echo /20000 > live
flatten 0
rows '"https://a.test/" $1 ",https://a.test/20000"' | cmp - redirects

echo "One long loop"
echo /20000,/0 >> rules
flatten 1
echo from,to | cmp - redirects
test "$(grep -c '^loop:' report)" = 1
test "$(grep -c '^  catches' report)" = 20001

echo "One loop, whose lap uses its first rule 65,536 times"
{
  printf 'from,to\n/0/*,/*\n'
  seq 1 16 | awk '{ print "/" $1 "/*,/" ($1 - 1) "/" ($1 - 1) "/*" }'
  echo '/again/*,/16/again/*'
} > rules
flatten 1
test "$(grep -c '^loop:' report)" = 1
test "$(grep -c '^  line' report)" = 18
