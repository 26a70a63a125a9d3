#!/bin/sh
# Adds the library to a new project, as a planner would, and runs README.md's example there. It
# starts in an empty folder.
set -eu

library=$(cd "$(dirname "$0")/.." && pwd)

stet new study tool empty
cd study
stet add "$library" basin/reservoir

sed -n '/^```stet$/,/^```$/{/^```/!p;}' "$library/README.md" > src/readme.tests
grep -q '^test ' src/readme.tests
stet test
