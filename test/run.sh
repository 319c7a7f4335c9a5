#!/bin/sh
# Plays the built program, $PROGRAM, with input that a terminal would seldom send.
set -eu

expect_text() {
  grep -qF -- "$1" out || { echo "expected '$1', but got: $(cat out)"; exit 1; }
}

"$PROGRAM" --help > out
expect_text '--showers'

# Bytes that aren't text, and a huge line, cost nothing. The last line needn't end.
{ printf '\377\376\000\n'; head -c 5000000 /dev/zero | tr '\0' a; printf '\r\na b'; } |
  "$PROGRAM" --showers 26 > out
expect_text '118 duets left.'
