#!/bin/sh
# Runs each example in README.md. It has to print just what the comments after its prints say.
set -eu

mkdir -p tmp
trap 'rm -f tmp/readme_example.stet' EXIT

count=$(grep -c '^```stet$' README.md)
for number in $(seq "$count"); do
  # Inside its own folder, the package goes by its short name.
  awk -v wanted="$number" '/^```/ { inside = ($0 == "```stet" && ++seen == wanted); next } inside' README.md \
    | sed 's|^import homebrew/vblank|import vblank|' >tmp/readme_example.stet

  expected=$(sed -n 's|.*Console\.print(.*  // ||p' tmp/readme_example.stet)
  printed=$(stet run tmp/readme_example.stet)
  if [ "$printed" != "$expected" ]; then
    printf 'Example %s should print:\n%s\nIt printed:\n%s\n' "$number" "$expected" "$printed"
    exit 1
  fi
done
