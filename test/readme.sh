#!/bin/sh
# Runs README.md's example, and compares what it prints. Adding the package takes minutes, so this
# imports it from inside the project. slow/importer.sh covers the adding.
set -eu

mkdir -p tmp
program=$(mktemp -d tmp/readme_XXXXXX)
trap 'rm -rf "$program"' EXIT

block() { sed -n "/^\`\`\`$1\$/,/^\`\`\`\$/p" README.md | sed '1d;$d'; }

block stet | sed 's|^import acme/|import |' > "$program/main.stet"
stet run "$program/main.stet" > "$program/printed.txt"
block text | diff - "$program/printed.txt"
