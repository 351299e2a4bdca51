#!/bin/sh
# Runs the built program, $PROGRAM, on a long list, the deepest nesting and the largest total.
set -eu

# Every /24 in 10.0.0.0/8, with each /16 and the /8 above them.
awk 'BEGIN {
  print "10.0.0.0/8"
  for (a = 0; a < 256; a++) {
    printf "10.%d.0.0/16\n", a
    for (b = 0; b < 256; b++) printf "10.%d.%d.0/24\n", a, b
  }
}' > list

# 2^21 records, from as many addresses. Half of them are in 11.0.0.0/8, which isn't listed.
awk 'BEGIN {
  for (a = 0; a < 256; a++) for (b = 0; b < 256; b++) for (c = 0; c < 16; c++) {
    printf "10.%d.%d.%d %d\n11.%d.%d.%d,1\n", a, b, c, a, a, b, c
  }
}' | "$PROGRAM" list --top 1 --withdraw 10.255.0.0/24 > out

diff - out <<'END'
      bytes   share  prefix
134,742,016  100.0%  total
133,693,440   99.2%  ├─ 10.0.0.0/8
  1,044,480    0.8%  │  ├─ 10.255.0.0/16
      4,080    0.0%  │  │  ├─ 10.255.1.0/24
  1,036,320    0.8%  │  │  ├─ 254 more prefixes
      4,080    0.0%  │  │  └─ direct
132,648,960   98.4%  │  └─ 255 more prefixes
  1,048,576    0.8%  └─ unmatched
          1    0.0%     ├─ 11.0.0.0
  1,048,575    0.8%     └─ other addresses
END

# All 129 prefixes around one address, which carries as many bytes as a total can hold.
awk 'BEGIN { for (bits = 0; bits <= 128; bits++) print "::/" bits }' > nested
echo ':: 9223372036854775807' | "$PROGRAM" nested --depth 200 > out
test "$(grep -c '^9,223,372,036,854,775,807  100\.0% .*::/[0-9]*$' out)" = 129
