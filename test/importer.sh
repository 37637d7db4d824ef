#!/bin/sh
# Runs the README's example in a project of its own, and proves that project. A `proved require` on
# a pub function here would make every importer prove this package's claims again.
set -eu

package=$PWD
folder=$(mktemp -d)
trap 'rm -rf "$folder"' EXIT

# Prints the README's fenced block of one kind.
shown() { sed -n '/^```'"$1"'$/,/^```$/p' "$package/README.md" | grep -v '^```'; }

stet new "$folder/app" tool empty
cd "$folder/app"
stet add "$package" lab/racereplay
shown stet > src/main.stet

printed=$(stet run src/main.stet)
expected=$(shown text)
test "$printed" = "$expected"
stet prove
