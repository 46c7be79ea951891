#!/bin/sh
# Pays the built program, $PROGRAM, several visits. It runs in an empty folder.
set -eu

# Reads a visit's lines from standard input, and leaves its output in the file out.
visit() { "$PROGRAM" --kitchen kitchen "$@" > out; }

# Ignores where the lines were wrapped.
expect_text() {
  tr -s ' \n' ' ' < out | grep -qF -- "$1" || { echo "expected '$1' in:"; tail -n 40 out; exit 1; }
}

printf '%s\n' 'ask about the bicycle' 'give the picnic to Birdie' 'doubt the snow' 'pour tea' \
  'I remember falling off a jetty' 'Lake Bled' 'summer' 'my wellies' 'Sam' 'goodbye' | visit --seed 3
expect_text '[ autumn ]'
expect_text 'behind the clock'
if grep -q "$(printf '\033')" out; then echo "a pipe got colors"; exit 1; fi
[ -z "$(find kitchen -perm -040 -o -perm -004)" ] || { echo "others can read the kitchen"; exit 1; }

echo 'who changed the autumn in the picnic?' | visit
expect_text 'On your visit 1, I changed high summer to autumn. I was wistful.'

# A visit full of mishearings leaves the same file as a silent one.
cp -R kitchen silent
"$PROGRAM" --kitchen silent < /dev/null > /dev/null
printf 'xyzzy\npour gin\n\377\376\033[2J\nswap the zeppelin\n' | visit
expect_text 'quite catch'
cmp kitchen/kitchen.json silent/kitchen.json

visit --color < /dev/null
expect_text 'visit 4'
expect_text 'I remember falling off a jetty.'
expect_text '48;5;'

# A very long line, and a very long afternoon.
{ yes 'rhubarb custard' | head -n 30000 | tr '\n' ' '; echo; } | visit
expect_text 'quite catch'
{ yes 'swap the picnic' | head -n 300; echo 'who changed the picnic'; } | visit
[ "$(grep -c 'On your visit 6, I changed' out)" = 300 ]
yes 'swap the picnic for the sledge
take that back' | head -n 200 | visit
[ "$(grep -c 'We shall say no more about it' out)" = 100 ]
{ printf 'swap any card'; yes ' but the picnic' | head -n 20000 | tr -d '\n'; echo; } | visit
expect_text 'Budgie?'
{ echo 'share a memory'; yes 'no,' | head -n 40000 | tr '\n' ' '; echo stop; } |
  "$PROGRAM" --kitchen others > out
expect_text 'Another time, my lamb.'

# After all that, the printed hints still lead to the ending, in one run.
mkfifo typed shown
"$PROGRAM" --kitchen kitchen < typed > shown &
exec 3> typed
echo hint >&3
turns=0
while IFS= read -r line; do
  echo "$line"
  [ "$line" = '> hint' ] || continue
  read -r line && read -r line
  turns=$((turns + 1))
  move=${line#*\"}
  move=${move%\"*}
  if [ "$move" = 'suggest a swap' ] || [ "$turns" -gt 300 ]; then
    echo goodbye >&3
  else
    printf '%s\nhint\n' "$move" >&3
  fi
done < shown > out
wait $!
expect_text 'draws your wellies on a luggage label'
visit < /dev/null
expect_text 'Last time, we closed the shoebox.'
