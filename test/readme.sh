#!/bin/sh
# Each program in README.md prints the text that's shown below it.
set -eu

package=$PWD
work=$(mktemp -d)
trap 'rm -rf "$work"' EXIT
cd "$work"

# This writes the blocks to 1.stet, 1.text, 2.stet and so on.
awk '
  /^```stet$/ { file = ++count ".stet"; next }
  /^```text$/ { file = count ".text"; next }
  /^```$/ { file = "" }
  file { print > file }
' "$package/README.md"

stet new reader tool empty
cd reader
stet add "$package" local/holes
rm -f src/main.tests
for example in ../*.stet; do
  cp "$example" src/main.stet
  stet run > ../printed
  diff "${example%.stet}.text" ../printed
done
