#!/bin/sh
# Runs the built program, $PROGRAM, with each of its outputs on a full disk.
set -eu

if [ ! -w /dev/full ]; then
  echo "there's no /dev/full" > "$SKIP_FILE"
  exit 0
fi

# Takes the files for the redirects and the report, and the exit code that's expected.
flatten() {
  code=0
  "$PROGRAM" --site https://a.test rules live > "$1" 2> "$2" || code=$?
  test "$code" = "$3" || { echo "> $1 2> $2: expected exit code $3, but got $code"; exit 1; }
}

printf 'from,to\n/a,/b?from=a\n' > rules
echo /b > live
flatten redirects report 0
flatten /dev/full report 3
flatten redirects /dev/full 3
