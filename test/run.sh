#!/bin/sh
# Tries the built program, $PROGRAM. It runs in an empty folder.
set -eu

echo '{"sensors": [{"name": "a"}], "helpers": []}' > plan.json
test "$("$PROGRAM" --check plan.json)" = "sensors: a"
