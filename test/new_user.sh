#!/bin/sh
# Adds the package to an empty project, and checks that README.md's examples do what it says.
set -eu

package=$PWD
scratch=$(mktemp -d)
trap 'rm -rf "$scratch"' EXIT

stet new "$scratch/user" tool empty
cd "$scratch/user"

report=$(stet add "$package" search/teamdraft 2>&1) || { echo "$report"; exit 1; }
case $report in
  *"unproved guard"*) echo "$report"; exit 1 ;;
esac

# Prints README.md's blocks in this language.
readme_blocks() {
  awk -v language="$1" '$0 == "```" language { inside = 1; next } /^```$/ { inside = 0 } inside' "$package/README.md"
}

readme_blocks stet > src/main.stet
readme_blocks json > src/study.json
cp "$package/README.md" src/guide.md
printed=$(stet run src/main.stet)
[ "$printed" = "$(readme_blocks text)" ] || { echo "The example printed: $printed"; exit 1; }

cp "$package/test/new_user.tests.in" src/main.tests
sed 's|^import teamdraft|import search/teamdraft|' "$package/tests/helpers.tests" > src/helpers.tests
stet test

# Someone who chooses everything has preferred neither ranking.
sed 's/chosen: \[position\]/& + List.filled_by(shown.items.size, at => at)/' src/main.stet > src/choose_all.stet
printed=$(stet run src/choose_all.stet)
expected="0 won, 0 lost, 8 tied
No winner at risk 0.05: 0 votes for a and 0 for b, a's share unknown (interval 0 to 1), p = 1"
[ "$printed" = "$expected" ] || { echo "Choosing everything gave: $printed"; exit 1; }
