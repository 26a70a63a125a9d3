#!/bin/sh
# Adds the library to a new project, as a planner would, and runs README.md's example there. It
# starts in an empty folder.
set -eu

library=$(cd "$(dirname "$0")/.." && pwd)

stet new study tool empty
cd study
stet add "$library" basin/reservoir

sed -n '/^```stet$/,/^```$/{/^```/!p;}' "$library/README.md" > src/readme.tests
grep -q '^test ' src/readme.tests

# A caller from before drought plans, which names the one way that a month could be refused.
cat > src/older.tests <<'END'
import basin/reservoir { Month, Reservoir, Statement, WrongRequestCount }

fn step(edit lake: Reservoir) -> Statement fails WrongRequestCount {
  lake.advance(Month { inflow: 0, outlet_limit: 0, requests: [] })
}

test "an older caller still compiles, and gets the same refusal" {
  var lake = Reservoir(reservoir.Agreement {
    capacity: 1,
    parties: [reservoir.Party { name: "Town", capacity: 1, inflow_share: 1 }],
    curve: [reservoir.Point { volume: 0, area: 0 }, reservoir.Point { volume: 1, area: 0 }],
    area_depth_per_volume: 1,
  })

  expect step(edit lake) fails WrongRequestCount { parties: 1, requests: 0 }
}
END

stet test
