#!/bin/sh
# Runs README.md's first program, and expects the output that's shown below it.
set -eu
folder=tmp/readme
mkdir -p "$folder"
trap 'rm -rf "$folder"' EXIT

first_block() {
  awk -v fence='```'"$1" 'inside && /^```/ { exit } inside; $0 == fence { inside = 1 }' README.md
}

# Inside this project, the package goes by its own name.
first_block stet | sed 's|^import local/|import |' > "$folder/main.stet"
stet run "$folder/main.stet" > "$folder/printed.txt"
first_block text | diff - "$folder/printed.txt"
