# The scripts here share this way of running the built program, $PROGRAM.

max_seconds=60

# flatten CODE [OPTION]...
#
# Reads the files `rules` and `live`, writes the files `redirects` and `report`, and expects this
# exit code.
flatten() {
  expected=$1
  shift
  code=0
  timeout "$max_seconds" "$PROGRAM" --site https://a.test "$@" rules live > redirects 2> report \
    || code=$?
  if [ "$code" != "$expected" ]; then
    echo "expected exit code $expected, but got $code (124 is a timeout)"
    if [ -f report ]; then tail report; fi
    exit 1
  fi
}
