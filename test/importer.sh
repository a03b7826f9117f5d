#!/bin/sh
# A program that adds this package isn't told of any guard that could panic, or any loop that may
# not end.
set -eu

package=$PWD
program=$(mktemp -d)
trap 'rm -rf "$program"' EXIT
cd "$program"

stet new . tool empty >/dev/null
report=$(stet add "$package" homebrew/vblank 2>&1)
echo "$report"
echo "$report" | grep -q 'homebrew/vblank added'
if echo "$report" | grep -Eq 'unproved guard|may not terminate'; then exit 1; fi
