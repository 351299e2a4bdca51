#!/bin/sh
# Runs the built program, $PROGRAM, on bills for 40,000 prefixes and 8,000 customers, and on the
# deepest nesting.
set -eu

# Each customer has a /22 and the three unnamed /24s at its start. Inside the first of those, the
# next customer has a /25. The list goes from the highest address down.
awk 'BEGIN {
  for (n = 7999; n >= 0; n--) {
    a = int(n / 64); b = n % 64 * 4
    printf "10.%d.%d.0/25,c%d\n10.%d.%d.0/22 c%d\n", a, b, (n + 1) % 8000, a, b, n
    for (k = 0; k < 3; k++) printf "10.%d.%d.0/24\n", a, b + k
    for (k = 0; k < 4; k++) printf "10.%d.%d.200 %d\n", a, b + k, n > "flows"
    printf "10.%d.%d.1 1\n11.%d.%d.1 2\n", a, b, a, b > "flows"
  }
}' > list

"$PROGRAM" list flows --bill customers > out
{
  echo customer,bytes
  awk 'BEGIN { for (n = 0; n < 8000; n++) printf "c%d,%d\n", n, 4 * n + 1 }' | LC_ALL=C sort
  printf '(unassigned),0\n(unmatched),16000\n'
} | diff - out

"$PROGRAM" list flows --bill blocks > out
{
  echo customer,prefix,bytes
  awk 'BEGIN {
    for (n = 0; n < 8000; n++) {
      a = int(n / 64); b = n % 64 * 4
      printf "c%d,10.%d.%d.0/22,%d\n", n, a, b, n
      for (k = 0; k < 3; k++) printf "c%d,10.%d.%d.0/24,%d\n", n, a, b + k, n
      printf "c%d,10.%d.%d.0/25,1\n", (n + 1) % 8000, a, b
    }
  }' | LC_ALL=C sort -s -t, -k1,1
  echo '(unmatched),,16000'
} | diff - out

# All 129 prefixes around one address, which takes its customer from the outermost.
awk 'BEGIN { for (bits = 128; bits >= 0; bits--) print "::/" bits }' > nested
echo ':: 9223372036854775807' | "$PROGRAM" nested --add ::/0=acme --bill blocks > out
{
  echo customer,prefix,bytes
  awk 'BEGIN { for (bits = 0; bits < 128; bits++) print "acme,::/" bits ",0" }'
  printf 'acme,::/128,9223372036854775807\n(unmatched),,0\n'
} | diff - out
