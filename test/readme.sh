#!/bin/sh
# Follows README.md as a newcomer would. Each of its programs has to print what its comments say.
set -eu

package=$PWD
work=$(mktemp -d)
trap 'rm -rf "$work"' EXIT
cd "$work"

# Each code block goes to a file such as 1.sh or 2.stet.
awk '/^```./ { file = ++count "." substr($0, 4); next }
     /^```/ { file = "" }
     file { print > file }' "$package/README.md"

eval "$(sed 's/PATH/"$package"/' 1.sh)"
for example in "$work"/*.stet; do
  cp "$example" src/main.stet
  stet run > "$work/printed"
  sed -n 's|.*Console\.print.*// ||p' "$example" | diff - "$work/printed"
done
