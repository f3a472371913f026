#!/bin/sh
# Runs the built program, $PROGRAM, with each of its outputs on a full disk.
set -eu
. "$(dirname "$0")/flatten.sh"

if [ ! -w /dev/full ]; then
  echo "there's no /dev/full" > "$SKIP_FILE"
  exit 0
fi

printf 'from,to\n/a,/b?from=a\n' > rules
echo /b > live
flatten 0

for output in redirects report; do
  echo "The disk for the $output is full"
  ln -sf /dev/full "$output"
  flatten 3
  rm "$output"
done
