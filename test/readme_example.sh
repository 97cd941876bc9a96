#!/bin/sh
# Runs README.md's example as it's shown, in a new project that adds this package.
set -eu

package=$PWD
work=$(mktemp -d)
trap 'rm -rf "$work"' EXIT
cd "$work"

stet new . tool empty
stet add "$package" shop/seamweld
awk '/^```/ { is_example = ($0 == "```stet"); next } is_example' "$package/README.md" > src/main.stet

printed=$(stet run src/main.stet)
echo "$printed"
test "$printed" = 'complete in 2 passes'
