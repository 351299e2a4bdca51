#!/bin/sh
# Runs an analyst's job through the library, which asks for many rollups that aren't listed. It takes
# seconds, and would take many minutes if each of them visited every address.
set -eu

. "$(dirname "$0")/project.sh"

build_job analyst <<'END'
import /src/lines
import /src/prefixes { Prefix }
import /src/rollups { Tally }

fn prefix(text: Str) -> Prefix { Prefix.parse(text) else panic("bad prefix") }

fn count(edit tally: Tally, line: Str) {
  if lines.parse_record(line) is some(record) { tally.add_record(record) }
}

fn check(tally: Tally, expected: [(Prefix, Int)]) {
  found = tally.rollups(expected.map(pair => pair.0))
  is_right = found == expected.map(pair => pair.1)
  Console.print("{found.size} are {if is_right { "right" } else { "wrong" }}")
}

fn main() {
  // Each /24 of a listed /8, which has 100 bytes at every 16th address.
  var tally = Tally.new(), expected = List<(Prefix, Int)>()
  tally.add_prefixes([prefix("10.0.0.0/8")])
  for a in 0..256 {
    for b in 0..256 {
      expected.push((prefix("10.{a}.{b}.0/24"), 1600))
      for c in 0..256 by 16 { count(edit tally, "10.{a}.{b}.{c} 100") }
    }
  }

  check(tally, expected)

  // Then also ones that are nested, repeated, listed, empty and IPv6, from the highest down.
  for n in reverse 0..16_384 {
    count(edit tally, "2001:db8:{n.hex(4)}::1 {n}")
    expected.push((prefix("2001:db8:{n.hex(4)}::/48"), n))
    expected.push((prefix("2001:db8:{n.hex(4)}::2"), 0))
    expected.push((prefix("10.{n % 256}.0.0/16"), 409_600))
    expected.push((prefix("10.0.0.0/8"), 104_857_600))
    expected.push((prefix("0.0.0.0/{n % 5}"), 104_857_600))
  }

  for length in 0..=128 {
    expected.push((prefix("::/{length}"), if length < 3 { 134_209_536 } else { 0 }))
  }

  check(tally, expected)
}
END

timeout 60 ./analyst > out
printf '65536 are right\n147585 are right\n' | diff - out
