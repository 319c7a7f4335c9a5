#!/bin/sh
# Wins the largest building in the built program, by typing whatever its hints and advice say.
set -eu

# Replays the moves so far and then this line, and prints the last line of the reply.
ask() {
  { cat moves; echo "$1"; } | "$PROGRAM" --showers 26 --building 1 > out
  grep . out | tail -n 1
}

: > moves
for _ in $(seq 200); do
  move=$(ask hint | sed 's/.*: //')
  case $move in
    check) break ;;
    locate*) move=$(ask "$move" | sed 's/.*: //') ;;
  esac
  echo "$move" >> moves
done

ask check
grep -q "That's it!" out
grep -q "just as many as Ada's own method" out
