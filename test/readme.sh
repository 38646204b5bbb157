#!/bin/sh
# Follows README.md's steps in a new project, and checks that its program prints what it shows.
set -eu

package=$PWD
work=$(mktemp -d)
trap 'rm -rf "$work"' EXIT

# Prints README.md's fenced block of this kind.
block() {
  awk -v fence="\`\`\`$1" '/^```/ { is_inside = ($0 == fence); next } is_inside' "$package/README.md"
}

cd "$work"
eval "$(block sh | sed 's|PATH/TO/THIS/FOLDER|"$package"|')"
block stet > src/main.stet
stet run > "$work/printed"
block text | diff - "$work/printed"
