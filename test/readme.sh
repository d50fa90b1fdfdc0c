#!/bin/sh
# Runs README.md's roll calls in a new program that imports the package. Each has to print what's shown.
set -eu

package=$PWD
folder=$(mktemp -d)
trap 'rm -rf "$folder"' EXIT
cd "$folder"

# Prints the section's block of code that's marked with this language.
block() {
  sed -n "/^## $section/,/^## /p" "$package/README.md" | sed -n "/^\`\`\`$1\$/,/^\`\`\`\$/p" | sed '1d;$d'
}

stet new . tool empty > /dev/null
stet add "$package" sale/eartag > /dev/null
rm -f src/*.tests
for section in 'Calling the roll' 'Setting the least agreement'; do
  block stet > src/main.stet
  block text > expected.txt
  [ -s expected.txt ]
  stet build --dev -o roll
  ./roll > actual.txt
  diff expected.txt actual.txt
done
