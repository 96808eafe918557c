#!/bin/sh
# Adds the package to a new project, and runs each of the README's examples there. An importer has
# to prove the log's guards again, and can fail to where the package's own proof passes.
set -eu
package=$PWD
work=$(mktemp -d)
trap 'rm -rf "$work"' EXIT

# Prints the README's nth block in a language.
block() {
  awk -v fence="\`\`\`$1" -v wanted="$2" '
    $0 == "```" { inside = 0 }
    inside { print }
    $0 == fence { inside = ++count == wanted }
  ' "$package/README.md"
}

stet new "$work/truck" tool empty
cd "$work/truck"
stet add "$package" truck/anylog

for n in $(seq "$(grep -c '^```stet$' "$package/README.md")"); do
  block stet "$n" > src/main.stet
  stet run src/main.stet > "$work/output"
  block text "$n" | diff - "$work/output"
done
