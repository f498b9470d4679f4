#!/bin/sh
# Tests the output and exit codes of the built program, $PROGRAM. It runs in an empty folder.
set -eu

# Runs a command, saves what it prints in the files out and err, and checks its exit code.
expect_exit() {
  expected_code=$1
  shift
  code=0
  "$@" > out 2> err || code=$?
  if [ "$code" != "$expected_code" ]; then
    echo "$*: expected exit code $expected_code, but got $code: $(cat err)"
    exit 1
  fi
}

expect_text() {
  grep -qF -- "$2" "$1" || { echo "expected '$2' in $1, but got: $(cat "$1")"; exit 1; }
}

demo=$(dirname "$0")/../demo
cp "$demo/ordinary.json" a
cp "$demo/ultrawide.json" b
expect_exit 0 "$PROGRAM" a b -o corrections --fixed fixed
diff "$demo/report.txt" out
expect_text corrections '"target":"click","dx":880'

expect_exit 0 "$PROGRAM" a fixed
expect_text out '0 faults, 0 corrections'

# A link is another name for a capture.
ln -s b link
expect_exit 2 "$PROGRAM" a b --fixed link
expect_text err 'would overwrite a capture'
cmp "$demo/ultrawide.json" b

echo '[]' > choices
ln -s choices other_link
expect_exit 2 "$PROGRAM" a b --choices choices --out other_link
expect_text err 'would overwrite your choices'
test "$(cat choices)" = '[]'

expect_exit 2 "$PROGRAM" a b --choices choices/inside --out corrections
expect_text err 'choices/inside'

expect_exit 2 "$PROGRAM" a missing
expect_text err 'no such file or folder'

expect_exit 0 "$PROGRAM" --help
expect_text out usage
