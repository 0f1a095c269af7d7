#!/bin/sh
# Runs each command of the built program, $PROGRAM, on about the longest argument that Linux allows.
set -e

test "$("$PROGRAM" say 'I did it for science' | head -n 1)" = 'I ih ih hor hiyeh'

speech=$(yes 'I did it for science, and I regret nothing.' | head -n 2900 | tr '\n' ' ')
word=$(yes 'ab' | head -n 64000 | tr -d '\n')
# One word that's heard as 16,000 grunts, all of which quote it, and then 16,000 silent endings.
broken=$({ yes 'का' | head -n 16000; yes "'s" | head -n 16000; } | tr -d '\n')
"$PROGRAM" rules > standard.rules

for sentence in "$speech" "$word" "$broken"; do
  "$PROGRAM" say "$sentence" > said
  grep -q 'breath 1:' said
  "$PROGRAM" draw "$sentence" --rules standard.rules -o draw.svg
  "$PROGRAM" rescue "$sentence" -o rescue.svg
  "$PROGRAM" compare "$sentence" "$speech" -o compare.svg
  for sheet in draw.svg rescue.svg compare.svg; do
    test "$(tail -n 1 $sheet)" = '</svg>'
    rm $sheet
  done
done

# The most words that numbers can be read as, and the most endings to look up, with a long list.
numbers=$(yes 777777777 | head -n 13000 | tr '\n' ' ')
{ echo 'seven = sven'; seq 100000 | sed 's/.*/& = oh &/'; } > long.words
"$PROGRAM" draw "$numbers" --words long.words -o draw.svg
sed 's/<[^>]*>//g' draw.svg | tr '\n' ' ' | grep -q 'accepted for 13,000 words\.'
test "$("$PROGRAM" compare "$numbers" "$broken" --words long.words | tail -n 1)" = '</svg>'
