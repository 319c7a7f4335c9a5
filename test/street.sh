#!/bin/sh
# Plays streets in the built program, with real locks, links, pipes and kills.
set -eu

expect_text() {
  grep -qF -- "$1" "$2" || { echo "expected '$1', but got: $(cat "$2")"; exit 1; }
}

expect_refusal() {
  code=0
  echo solve | "$PROGRAM" --street "$1" > out 2> errors || code=$?
  [ $code = 1 ] && [ ! -s out ] || { echo "$1 wasn't refused: exit $code, $(cat out)"; exit 1; }
  expect_text "$1" errors
}

# Starts a run that reads what's written to descriptor 3, and waits for its reply to this line.
# A second argument names its street.
start() {
  : > live
  "$PROGRAM" --street "${2:-$PWD/home/elm.street}" -s 3 -b 2 < keys > live 2> live_errors &
  player=$!
  exec 3> keys
  echo "$1" >&3
  for _ in $(seq 300); do
    if grep -q 'beats later' live; then return; fi
    sleep 0.1
  done
  echo "no reply to '$1'"; exit 1
}

# Types a last line into that run, which has to exit with this code.
finish() {
  echo "$1" >&3
  exec 3>&-
  code=0
  wait $player || code=$?
  [ $code = "$2" ] || { echo "'$1' gave exit $code: $(cat live_errors)"; exit 1; }
}

mkdir home
mkfifo keys
expect_refusal keys

# A second run is kept out by any name, and a kill loses nothing.
ln -s home/elm.street link
ln -s link second_link
start 'a b'
for name in home/elm.street ./home/../home/elm.street link second_link; do expect_refusal $name; done
kill -9 $player
wait $player 2> /dev/null || true
exec 3>&-
echo 'a c' | "$PROGRAM" --street link > out
expect_text 'Door 1 of 5: building 2, with 2 duets left.' out
[ -L link ]

# With its folder gone, a run stops without the reply.
start 'a b'
mv home moved
finish 'b c' 1
expect_text elm.street live_errors
if grep -q 'Cleo joins' live; then echo "a duet that wasn't kept was heard"; exit 1; fi

# The file is the whole street, without its helper.
cp moved/elm.street copy
"$PROGRAM" --street copy < /dev/null > out
expect_text 'with 1 duet left.' out

# A new street has the usual permissions, and a saved one keeps its own.
(umask 022; "$PROGRAM" --street fir < /dev/null > out)
ls -l fir > out
expect_text '-rw-r--r--' out
chmod 640 fir
echo 'a b' | "$PROGRAM" --street fir > out
ls -l fir > out
expect_text '-rw-r-----' out

# Whatever takes a street's place is left there, and isn't waited for or read whole.
for make in 'cp copy' mkdir mkfifo 'truncate -s 100G' 'ln -s /dev/zero'; do
  start 'a b' oak
  rm oak
  $make oak
  before=$(ls -ldi oak)
  finish 'a c' 1
  expect_text 'oak has changed' live_errors
  [ "$(ls -ldi oak)" = "$before" ]
  rm -r oak
done

# A link stands for the file that it led to when the run began.
ln -s ash to_ash
start 'a b' to_ash
ln -sf copy to_ash
rm ash
finish quit 0
cmp copy moved/elm.street
"$PROGRAM" --street ash < /dev/null > out
expect_text 'with 2 duets left.' out
ln -sf ash to_ash
start 'a b' to_ash
cp copy ash
finish quit 1
expect_text 'to_ash has changed' live_errors
cmp copy ash

# The largest building, after a huge line and many changes, can be undone to its start.
{
  printf 'pipe a b 1'; head -c 1000000 /dev/zero | tr '\0' ' '; echo
  for name in c d e f g h i j k l m n o p q r s t u v w x y z; do echo "a $name"; done
  for beats in $(seq 2 300); do echo "pipe a b $beats"; done
} | "$PROGRAM" --street largest -s 26 -b 9223372036854775807 > out
{ seq 299 | sed 's/.*/undo/'; seq 5 | sed 's/.*/solve/'; } | "$PROGRAM" --street largest > out
expect_text 'Ada ─1─ Bo' out
expect_text 'Door 1: building 9223372036854775807, 26 showers, 24 duets. Stars: none.' out
expect_text 'Door 5: building 3, 26 showers, 0 duets. Stars: none.' out

# In the largest building, thrifty is in reach before each of Ada's own duets and after her last.
# Then one more duet loses it.
echo solve | "$PROGRAM" -s 26 -b 1 |
  awk '/ from Ada\.$/ { newcomer = $1; print "Ada", newcomer }
    /^  [0-9]+ from / { sub(/\./, "", $3); print $3, newcomer }' > duets
count=$(($(wc -l < duets)))
{ echo street; awk '{ print; print "street" }' duets; } | "$PROGRAM" --street reach -s 26 -b 1 > out
[ "$(grep -c 'In reach: solved, unaided, thrifty\.$' out)" = $((count + 1)) ]
printf 'd z\nstreet\n' | "$PROGRAM" --street reach > out
expect_text "26 showers, $((count + 1)) duets so far. In reach: solved, unaided." out
