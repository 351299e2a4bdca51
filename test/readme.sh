#!/bin/sh
# Runs each command that README.md shows, and expects the output that's shown under it.
set -eu

. "$(dirname "$0")/project.sh"
copy_project

# The program is already built, so this stands in for README.md's `stet build`.
mkdir tmp
ln -s "$PROGRAM" tmp/flow-rollup

awk '
  /^    \$ stet build / { next }
  /^    \$ / { is_example = 1; is_command = 1; sub(/\$ /, "") }
  !/^    / { is_example = 0 }
  is_example {
    print substr($0, 5) > (is_command ? "commands" : "expected")
    is_command = is_command && /\\$/
  }
' "$project/README.md"

sh commands > out 2>&1
diff expected out

# The job that it shows is the one that it runs.
sed -n '/^```stet$/,/^```$/{/^```/!p;}' "$project/README.md" | diff - examples/billing.stet
