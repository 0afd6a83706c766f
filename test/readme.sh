#!/bin/sh
# Adds the package to a new program as README.md says to, and runs each example there. Each line that
# one prints has to match the comment beside that print.
set -eu

package=$PWD
work=$(mktemp -d)
trap 'rm -rf "$work"' EXIT
cd "$work"

stet new app tool empty
cd app
name=$(sed -n 's|.*`stet add PATH/TO/THIS/FOLDER \([^`]*\)`.*|\1|p' "$package/README.md")
stet add "$package" "$name"

examples=$(grep -c '^```stet$' "$package/README.md")
for number in $(seq "$examples"); do
  awk -v wanted="$number" '
    /^```/ { inside = $0 == "```stet" && ++seen == wanted; next }
    inside
  ' "$package/README.md" > src/main.stet
  sed -n 's|.*Console\.print(.*// ||p' src/main.stet > ../expected
  test -s ../expected
  stet run > ../printed
  diff ../expected ../printed
done
