#!/bin/sh
# Follows the README as a new user would: it runs the first program by the commands that are given,
# compares its output, and compiles the recipes. Adding the package also checks its generic code for
# any type, which the tests and the proofs don't.
set -e
package=$PWD
folder=$(mktemp -d)
trap 'rm -rf "$folder"' EXIT
cd "$folder"

# Prints the code block of a language that's the nth in a section of the README.
block() {
  awk -v section="$1" -v fence="\`\`\`$2" -v nth="$3" '
    /^```$/ { is_inside = 0 }
    is_inside { print; is_found = 1 }
    /^#+ / { is_in_section = substr($0, index($0, " ") + 1) == section }
    is_in_section && $0 == fence && ++count == nth { is_inside = 1 }
    END { exit !is_found }
  ' "$package/README.md"
}

block "A first program" sh 1 | sed 's|PATH/TO/LOTBAG|"$package"|' > set_up.sh
. ./set_up.sh
block "A first program" stet 1 > src/main.stet
block "A first program" sh 2 > "$folder/run.sh"
sh -e "$folder/run.sh" > "$folder/output"
block "A first program" text 1 | diff - "$folder/output"

block "Recalling a lot" stet 1 > src/recall.stet
block "Using the cheapest lots first" stet 1 > src/cheapest.stet
stet check
