#!/bin/sh
# Adds the package to a new program, which is each example of the README and the guide in turn. It
# has to prove, and to print what the example's comments say.
set -eu
package=$(pwd)
scratch=$(mktemp -d)
trap 'rm -rf "$scratch"' EXIT

stet new "$scratch/app" tool empty
cd "$scratch/app"
stet add "$package" scope/homes
rm -f src/main.tests

for example in 1 2 3 4; do
  awk -v wanted="$example" '
    /^```$/ { is_inside = 0 }
    is_inside { print }
    /^```stet$/ { is_inside = (++count == wanted) }
  ' "$package/README.md" "$package/docs/guide.md" > src/main.stet
  stet prove

  sed -n 's|.*Console.print.*  // ||p' src/main.stet > "$scratch/expected"
  stet run > "$scratch/printed"
  test -s "$scratch/expected"
  diff "$scratch/expected" "$scratch/printed"
done

# A program that relies on a claim proves the package's claims again, in its own setting.
cat >> src/main.stet <<'END'

pub fn planned(nodes: [Node], items: [Item], duplication: homes.Duplication) -> homes.Plan {
  claim if succeeds { result.homes.keys() == items.map(item => item.name) }

  homes.place(nodes, items, duplication)
}
END
stet prove --thorough
