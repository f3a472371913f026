#!/bin/sh
# Runs the built program, $PROGRAM, with --whole on large maps. Each run takes a few seconds.
set -eu
. "$(dirname "$0")/flatten.sh"

# No page is live, and every chain leaves the site.
: > live

# Takes the counts of rows that the report should end with.
expect_whole_map() {
  flatten 0 --whole
  test "$(tail -n 1 report)" = "whole map: $1" || { tail -n 1 report; exit 1; }
}

# Prints the given rows for each number below 10,000, which awk calls $1.
rows() { seq 0 9999 | awk "{ print $1 }"; }

echo "20,000 rules, half of them prefixes, under three rules for whole hosts"
{
  echo from,to
  echo 'http://a.test/*,https://a.test/*'
  echo 'http://www.a.test/*,https://www.a.test/*'
  echo 'https://www.a.test/*,https://a.test/*'
  rows '"/old/" $1 "/*,https://b.test/new/" $1 "/*\n/page/" $1 ",/old/" $1 "/page"'
} > rules
expect_whole_map "40,000 exact rows, 40,003 prefix rows"
origins="http://a.test http://www.a.test https://a.test https://www.a.test"
{
  echo from,to
  for origin in $origins; do
    rows "\"$origin\""' "/page/" $1 ",https://b.test/new/" $1 "/page"'
  done | LC_ALL=C sort
  for origin in $origins; do
    rows "\"$origin\""' "/old/" $1 "/*,https://b.test/new/" $1 "/*"'
  done | LC_ALL=C sort
  printf '%s/*,https://a.test/*\n' http://a.test http://www.a.test https://www.a.test
} | cmp - redirects

echo "The same with --paths"
mv redirects full_redirects
mv report full_report
flatten 0 --whole --paths
sed 's|^https://a.test/|/|' full_redirects | cmp - redirects
cmp full_report report

# Each of these has 100 million ways for one rule to meet another, and few of them give a row.
echo "One long chain of prefixes, with 10,000 exact rules under the first"
{
  echo from,to
  rows '"/" $1 "/*,/" ($1 + 1) "/*\n/0/" $1 "/page,https://b.test/"'
  echo '/10000/*,https://b.test/*'
} > rules
expect_whole_map "10,000 exact rows, 10,001 prefix rows"

echo "10,000 prefixes that lead to 10,000 exact rules, which change nothing"
{
  echo from,to
  rows '"/" $1 "/*,/to/*?from=" $1 "\n/to/" $1 ",https://b.test/" $1'
  echo '/to/*,https://b.test/*'
} > rules
expect_whole_map "0 exact rows, 10,001 prefix rows"

echo "10,000 circular rules, which all lead to one another"
{ echo from,to; rows '"/" $1 "/*,/*"'; echo '/,https://b.test/'; } > rules
expect_whole_map "10,001 exact rows, 10,000 prefix rows"
test "$(grep -c '^circular: ' report)" = 10000

echo "A chain of 10,000 cuts, none of which gives a row"
{
  echo from,to
  rows '"/" $1 "/*,https://b.test/\n/" $1 "/next/*,/" ($1 + 1) "/*"'
  echo '/10000/*,https://b.test/'
} > rules
expect_whole_map "0 exact rows, 10,001 prefix rows"

echo "A chain of 131,072 hops from 18 rules"
{
  printf 'from,to\n/0/*,/*\n/,https://b.test/\n'
  seq 1 16 | awk '{ print "/" $1 "/*,/" ($1 - 1) "/" ($1 - 1) "/*" }'
} > rules
expect_whole_map "18 exact rows, 17 prefix rows"

echo "A rule that's 2,000 folders deep"
{
  printf 'from,to\nhttp://a.test/*,https://a.test/*\n'
  echo "$(printf '/en%.0s' $(seq 2000))/*,https://b.test/*"
} > rules
expect_whole_map "0 exact rows, 3 prefix rows"

echo "250 rules that are each 500 folders deep"
{ echo from,to; seq -f "/%g$(printf '/en%.0s' $(seq 500))/*,https://b.test/*" 250; } > rules
expect_whole_map "0 exact rows, 250 prefix rows"
