#!/bin/sh
# Plays the built program, $PROGRAM, through pipes.
set -eu

expect_text() {
  grep -qF -- "$1" out || { echo "expected '$1', but got: $(tail -n 20 out)"; exit 1; }
}

"$PROGRAM" --help > out
expect_text usage

# Bytes that aren't text, and a very long line, are just unknown commands.
{ printf '\377\376\n'; head -c 5000000 /dev/zero | tr '\0' x; echo; yes wait | head -n 1000; } > in
"$PROGRAM" --seed 1 < in > out
[ "$(grep -c "That isn't a command" out)" = 2 ]
expect_text 'The last bus has gone.'

# Each reply arrives before the next line is typed.
mkfifo keys screen
"$PROGRAM" --seed 2 < keys > screen &
exec 3> keys 4< screen
read_reply() {
  : > out
  while IFS= read -r line <&4 && [ "$line" != 'Your move?' ]; do echo "$line" >> out; done
}

read_reply
for command in 'wait 11' B1 B1; do
  echo "$command" >&3
  read_reply
done
expect_text 'You handed a bag to B1.'
echo quit >&3
read_reply
expect_text 'You left on turn'
wait $!
