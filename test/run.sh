#!/bin/sh
# Tests the output and exit codes of the built program, $PROGRAM. It runs in an empty folder.
set -eu

# Runs a command, saves what it prints in the files out and err, and checks its exit code.
expect_exit() {
  expected_code=$1
  shift
  code=0
  "$@" > out 2> err || code=$?
  if [ "$code" != "$expected_code" ]; then
    echo "$*: expected exit code $expected_code, but got $code: $(cat err)"
    exit 1
  fi
}

expect_text() {
  grep -qF -- "$2" "$1" || { echo "expected '$2' in $1, but got: $(cat "$1")"; exit 1; }
}

printf '0 20\n20 40\n' > coast
expect_exit 0 "$PROGRAM" coast --diameter 100
expect_text out 'Gore 12'

expect_exit 0 "$PROGRAM" --diameter 100 < /dev/null
expect_text out 'Gore 12'
expect_text err 'gores: no coastlines were given, so the globe is blank'

# A name that isn't UTF-8 doesn't hide an older page. Some file systems don't allow one.
mkdir pages
touch pages/page-1-of-3.svg
touch "pages/$(printf '\377')" || true
expect_exit 0 "$PROGRAM" coast --diameter 100 --out pages
expect_text err 'gores: older pages are still in the folder: 1, such as page-1-of-3.svg'

printf '0 20\nland ho\n' > bad
expect_exit 1 "$PROGRAM" bad --diameter 100
expect_text err 'line 2'

expect_exit 2 "$PROGRAM" missing --diameter 100
expect_text err 'no such file or folder'

expect_exit 0 "$PROGRAM" --help
expect_text out usage
