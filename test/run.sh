#!/bin/sh
# Plays the built program, $PROGRAM, through pipes.
set -eu

expect_text() {
  grep -qF -- "$1" out || { echo "expected '$1', but got: $(tail -n 20 out)"; exit 1; }
}

"$PROGRAM" --help > out
expect_text usage

# Bytes that aren't text, and a very long line, are just unknown commands.
{ printf '\377\376\n'; head -c 5000000 /dev/zero | tr '\0' x; echo; yes wait | head -n 1000; } > in
"$PROGRAM" --seed 1 < in > out
[ "$(grep -c "That isn't a command" out)" = 2 ]
expect_text 'The last bus has gone.'
