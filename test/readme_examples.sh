#!/bin/sh
# Adds the package to a new project, as README.md says to, and runs each of its examples there. An
# example is a `stet` block, and has to print exactly what the next `text` block shows.
set -eu

package=$PWD
work=$(mktemp -d)
trap 'rm -rf "$work"' EXIT
cd "$work"

awk '
  /^```stet$/ { file = "example" (++count) ".stet"; next }
  /^```text$/ { file = "example" count ".shown"; next }
  /^```$/     { file = ""; next }
  file != ""  { print > file }
' "$package/README.md"

stet new project tool empty > /dev/null
cd project
stet add "$package" sketch/hobby > /dev/null

for example in ../example*.stet; do
  cp "$example" src/main.stet
  stet run > ../printed
  diff "${example%.stet}.shown" ../printed
done
