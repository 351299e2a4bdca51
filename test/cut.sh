#!/bin/sh
# Runs the built program, $PROGRAM, on long input that was cut short, from real files and pipes.
set -eu

# Runs it with the arguments after the first, which is the NAME:LINE that it has to refuse.
refuses() {
  place=$1
  shift
  status=0
  "$PROGRAM" "$@" > out 2> err || status=$?
  test $status = 1
  test ! -s out
  echo "flow-rollup: $place: the last line has no line end, so the input may be cut short" |
    diff - err
}

echo 10.0.0.0/8 > list
awk 'BEGIN { for (n = 0; n < 1000000; n++) print "10.0.0.1 1500"; printf "10.0.0.1 15" }' > flows

refuses flows:1000001 list flows
refuses 'standard input:1000001' list < flows
cat flows | refuses 'standard input:1000001' list
cat flows | refuses /dev/stdin:1000001 list /dev/stdin
printf '10.0.0.0/8\n10.1.0.0' | refuses /dev/stdin:2 /dev/stdin flows

# One record of 100 MB is refused without its line end, and counted with it.
long_line() {
  printf '10.0.0.1 7 #'
  head -c 100000000 /dev/zero
}

long_line | refuses 'standard input:1' list
{ long_line; echo; } | "$PROGRAM" list --depth 0 > out
diff - out <<'END'
bytes   share  prefix
    7  100.0%  total
END
