#!/bin/sh
# Adds the package to an empty project, and runs README.md's example there.
set -eu

package=$PWD
scratch=$(mktemp -d)
trap 'rm -rf "$scratch"' EXIT

stet new "$scratch/user" tool empty
cd "$scratch/user"

report=$(stet add "$package" search/teamdraft 2>&1) || { echo "$report"; exit 1; }
case $report in
  *"unproved guard"*) echo "$report"; exit 1 ;;
esac

awk '/^```stet$/ { inside = 1; next } /^```$/ && inside { exit } inside' "$package/README.md" > src/main.stet
printed=$(stet run src/main.stet)
[ "$printed" = "1 won, 0 lost, 0 tied" ] || { echo "The example printed: $printed"; exit 1; }

# Someone who chooses everything has preferred neither ranking.
sed 's/chosen: \[position\]/& + List.filled_by(shown.items.size, at => at)/' src/main.stet > src/choose_all.stet
printed=$(stet run src/choose_all.stet)
[ "$printed" = "0 won, 0 lost, 1 tied" ] || { echo "Choosing everything gave: $printed"; exit 1; }
