#!/bin/sh
# A blend of a million items and a study of ten million trials are quick, and have the right answers.
set -eu

scratch=$(mktemp -d)
trap 'rm -rf "$scratch"' EXIT

stet build bench/main.stet -o "$scratch/bench"
"$scratch/bench" > "$scratch/printed"
diff - "$scratch/printed" <<'END'
blended: 1000000 items, 500000 owned by a
Ranking a wins at risk 0.05: 501,000 votes for a and 499,000 for b, a's share 0.501 (interval 0.50002 to 0.50198), p = 0.0456083
read back unchanged: true
merged: 10020000 wins, 501000 visitors for a
END
