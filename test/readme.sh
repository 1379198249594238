#!/bin/sh
# Runs each program in README.md, and compares what it prints with the block of text that follows it.
set -eu

# Prints the block that has this language and this number, from 1.
block() {
  awk -v fence="\`\`\`$1" -v wanted="$2" '
    /^```/ { inside = $0 == fence && ++seen == wanted; next }
    inside
  ' README.md
}

mkdir -p tmp/readme
count=$(grep -c '^```stet$' README.md)
for number in $(seq "$count"); do
  name=tmp/readme/example_$number

  # Inside the package, its name has no scope.
  block stet "$number" | sed 's|^import gauge/readings|import readings|' > "$name.stet"
  stet build "$name.stet" --dev -o "$name"
  "$name" > "$name.txt"
  block text "$number" | diff - "$name.txt"
done
