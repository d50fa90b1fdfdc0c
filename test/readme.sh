#!/bin/sh
# Runs each of README.md's examples in a new program that imports the package. An example is a block
# of Stet, and it has to print the block of text that comes next.
set -eu

package=$PWD
folder=$(mktemp -d)
trap 'rm -rf "$folder"' EXIT
cd "$folder"

# Prints the block that's marked with language $1, in example number $2.
block() {
  awk -v fence="\`\`\`$1" -v wanted="$2" '
    $0 == "```stet" { example++ }
    $0 == "```" { inside = 0 }
    inside { print }
    $0 == fence && example == wanted { inside = 1 }
  ' "$package/README.md"
}

stet new . tool empty > /dev/null
stet add "$package" sale/eartag > /dev/null
rm -f src/*.tests
count=$(grep -c '^```stet$' "$package/README.md")
for example in $(seq "$count"); do
  block stet "$example" > src/main.stet
  block text "$example" > expected.txt
  [ -s expected.txt ] || { echo "Example $example doesn't show what it prints."; exit 1; }
  stet run src/main.stet > actual.txt
  diff expected.txt actual.txt
done
