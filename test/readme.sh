#!/bin/sh
# Runs each command that README.md shows after a $, and checks that it prints what's shown below it.
set -eu
. "$(dirname "$0")/helpers.sh"

project=$(cd "$(dirname "$0")/.." && pwd)
cp -R "$project/examples" .
mkdir -p tmp
ln -s "$PROGRAM" tmp/main

# An example runs from its $ to the next line that isn't indented. Blank lines aren't compared.
awk '
  /^    \$ / { is_example = 1 }
  /^[^ ]/ { is_example = 0 }
  is_example && NF { print substr($0, 5) }
' "$project/README.md" > shown
grep '^\$ ' shown > commands || fail "README.md shows no commands"

while read -r prompt command; do
  echo "$prompt $command"
  $command | grep .
done < commands > printed
diff shown printed
