#!/bin/sh
# Another project can add the library, and run the example on it.
set -eu

library=$(cd "$(dirname "$0")/.." && pwd)
stet new user tool empty
cd user
stet add "$library" soil/harmonizer
sed 's|^import harmonizer|import soil/harmonizer|' "$library/examples/library.stet" > src/main.stet
stet run > out
grep -qx '30.7% clay, coverage 0.5' out
