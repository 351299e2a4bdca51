#!/bin/sh
# Runs the built program, $PROGRAM, on a month of joined exports, from a real file and a pipe.
set -eu

printf '10.0.0.0/8 acme\n10.1.0.0/16 birch\n' > list

# Each of 31 days has a header and 40,000 records. Every other day's lines end in CR LF.
awk 'BEGIN {
  for (day = 1; day <= 31; day++) {
    end = day % 2 ? "\r\n" : "\n"
    printf "\"Src IPv4 Addr\",\"In Bytes\"%s", end
    for (n = 0; n < 40000; n++) printf "10.%d.%d.%d,%d%s", n % 4, n / 256, n % 256, day, end
  }
}' > month

"$PROGRAM" list month --header --bill customers > out
diff - out <<'END'
customer,bytes
acme,14880000
birch,4960000
(unassigned),0
(unmatched),0
END

grep -v Addr month | "$PROGRAM" list --bill blocks > stripped
cat month | "$PROGRAM" list --header --bill blocks > out
diff stripped out

status=0
{ cat month; echo dst_addr,bytes; } | "$PROGRAM" list --header > out 2> err || status=$?
test $status = 1
test ! -s out
echo 'flow-rollup: standard input:1240032: expected an IPv4 or IPv6 address' | diff - err
