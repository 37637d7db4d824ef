#!/bin/sh
# Runs the README's example in a project of its own, and proves that project. A `proved require` on
# a pub function here would make every importer prove this package's claims again.
set -eu

package=$PWD
folder=$(mktemp -d)
trap 'rm -rf "$folder"' EXIT

stet new "$folder/app" tool empty
cd "$folder/app"
stet add "$package" lab/racereplay
sed -n '/^```stet$/,/^```$/p' "$package/README.md" | grep -v '^```' > src/main.stet

printed=$(stet run src/main.stet)
test "$printed" = "core 2 is about to store 1
recorded 3, replayed 3
core 3 overwrote core 0's store
before that, word 0 held 2
at the rates [1, 1, 1, 65535], core 0 still goes next"
stet prove
