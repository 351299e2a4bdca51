#!/bin/sh
# Runs an analyst's job through the library, which asks for many rollups that aren't listed. It takes
# seconds, and would take many minutes if each of them visited every address.
set -eu

project=$(dirname "$0")/..
mkdir -p src/analyst src/proofs
cp "$project"/package.stet .
cp "$project"/src/*.stet src
cp "$project"/src/proofs/*.stet src/proofs

cat > src/analyst/main.stet <<'END'
import /src/lines
import /src/prefixes { Prefix }
import /src/rollups { Tally }

fn prefix(text: Str) -> Prefix { Prefix.parse(text) else panic("bad prefix") }

fn main() {
  var tally = Tally.new(), asked = List<Prefix>()
  tally.add_prefixes([prefix("10.0.0.0/8")])
  for a in 0..256 {
    for b in 0..256 {
      asked.push(prefix("10.{a}.{b}.0/24"))
      for c in 0..256 by 16 {
        if lines.parse_record("10.{a}.{b}.{c} 100") is some(record) { tally.add_record(record) }
      }
    }
  }

  found = asked.map(each_one => tally.rollup(each_one))
  Console.print("{found.count(bytes => bytes == 1600)} of {asked.size} are right")
}
END

stet build src/analyst/main.stet --dev -o analyst
timeout 60 ./analyst > out
echo '65536 of 65536 are right' | diff - out
