#!/bin/sh
# Adds the package to a new project, as a user would, and proves importer/main.stet there. Stet
# treats an added package differently from a project's own code, so proving it here isn't enough.
set -eu

package=$PWD
scratch=$(mktemp -d)
trap 'rm -rf "$scratch"' EXIT

stet new "$scratch/user" tool empty > /dev/null
cd "$scratch/user"
stet add "$package" timing/maxplus
sed 's|^import maxplus|import timing/maxplus|' "$package/importer/main.stet" > src/main.stet
stet prove
