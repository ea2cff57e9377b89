#!/bin/sh
# Adds the package to an empty program, as a user would. That checks the generic code for any type,
# which the tests and the proofs don't.
set -e
package=$PWD
program=$(mktemp -d)
trap 'rm -rf "$program"' EXIT
cd "$program"
stet new . tool empty
stet add "$package" local/lotbag
