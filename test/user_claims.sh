#!/bin/sh
# A project that ranks plain ids or URLs can prove a claim of its own from those of `blend`.
set -eu

package=$PWD
scratch=$(mktemp -d)
trap 'rm -rf "$scratch"' EXIT

stet new "$scratch/user" tool empty
cd "$scratch/user"
stet add "$package" search/teamdraft

for item in Int Text; do
  cat > src/main.stet <<END
import search/teamdraft { Blend, Pin, blend, drafted, has_items_left, is_balanced }

pub fn itself(item: $item) -> $item { item }

pub fn page(a: [$item], b: [$item], flips: [Bool], limit: Size) -> Blend<$item> {
  claim if succeeds { result.owners == drafted(a, b, itself, flips, limit).owners }
  claim if succeeds
      and has_items_left(a, result.items, itself)
      and has_items_left(b, result.items, itself) {
    is_balanced(drafted(a, b, itself, flips, limit).pickers[..result.items.size])
  }

  blend(a, b, itself, flips, limit)
}

pub fn promoted(a: [$item], b: [$item], flips: [Bool], item: $item) -> Blend<$item> {
  claim if succeeds { result.items.first() == item and result.owners.first() == :neither }

  blend(a, b, itself, flips, 10, Pin { item, position: 0 })
}

fn main() {}
END
  stet prove --thorough
done
