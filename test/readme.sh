#!/bin/sh
# Follows README.md's first controller in a new project, and expects it to print what's shown there.
set -e
package=$PWD
scratch=$(mktemp -d)
trap 'rm -rf "$scratch"' EXIT

# Prints README.md's code in one language.
block() { sed -n '/^```'"$1"'$/,/^```$/p' "$package/README.md" | grep -v '^```'; }

cd "$scratch"
eval "$(block sh | sed 's|PATH/TO/THIS/FOLDER|"$package"|')"
block stet > src/main.stet
stet run > "$scratch/printed"
block text | diff - "$scratch/printed"
