#!/bin/sh
# Runs the README's demos through the built program, $PROGRAM. It starts in an empty folder.
set -eu

cp -R "$(dirname "$0")/../demo" demo
"$PROGRAM" --check demo/plan.json | grep -q '^leeway: heel boat_speed -> leeway$'
python3 demo/tack.py | "$PROGRAM" demo/plan.json > rows
python3 demo/tack.py --slow-wind | "$PROGRAM" demo/grouped.json > grouped_rows

python3 - <<'END'
import json

rows = [json.loads(line) for line in open("rows")]
sets = [row["set"] for row in rows]
assert sets == sorted(sets) and sets[-1] == 50 and len(set(sets)) < 50, sets

# The wind is steady, so any mixing of moments during the tack would show here.
directions = [row["values"]["wind_direction"] for row in rows]
assert {cell["value"] for cell in directions if "value" in cell} == {225}, directions
assert rows[-1]["values"]["target_speed"]["value"] == 7.1, rows[-1]

# A busy machine reads lines late, which bends the tack. So src/demo.tests checks each row, at exact
# times, and this checks the last, which is for an instant on the new course.
last = [json.loads(line) for line in open("grouped_rows")][-1]
assert last["set"] == 55 and abs(last["values"]["wind_direction"]["value"] - 225) <= 1, last
END
