#!/usr/bin/env bash
# Each program in README.md runs as it's shown, and prints the text that's shown after it.

source test/apps.sh

# Prints README.md's nth block of code in this language.
block() {
  awk -v opening="\`\`\`$1" -v n="$2" '
    $0 == "```" { is_inside = 0 }
    is_inside { print }
    $0 == opening && ++seen == n { is_inside = 1 }
  ' "$current/README.md"
}

count=$(grep -c '^```stet$' README.md)
new_app readme
use "$current"
for n in $(seq "$count"); do
  echo "example $n prints what README.md says"
  block stet "$n" > src/main.stet
  prints "$(block text "$n")" stet run src/main.stet
done
