#!/bin/sh
# Runs README.md's billing job from src/, as a caller who copies it will.
set -eu

. "$(dirname "$0")/project.sh"

# Its list gets each block a second time, one as it was and one in another spelling.
sed -n '/^```stet$/,/^```$/{/^```/!p;}' "$project/README.md" |
  sed 's|"10.1.0.0/16 birch"|&, &, "::ffff:10.0.0.0/104"|' | build_job billing
grep -q ::ffff: src/billing/main.stet

./billing > out
diff - out <<'END'
acme 40
birch 1500
10.0.0.0/8 40
10.1.0.0/16 1500
10.1.2.0/24 1500
10.0.0.0/12 1540
::/0 0
END
