#!/bin/sh
# Tries the built program, $PROGRAM, in an empty folder.
set -e

"$PROGRAM" "Ada Finch" 7 > printed.svg
"$PROGRAM" "Ada Finch" 7 --out saved.svg
cmp printed.svg saved.svg
grep -q '<title>The Shadow Pawnshop: Ada Finch</title>' saved.svg

code=0
"$PROGRAM" " " 7 > refused.svg 2> error || code=$?
test "$code" = 2
test ! -s refused.svg
grep -q 'not blank' error

"$PROGRAM" "Ada Finch" 7 --preview | grep -c 'Ticket pulled' > /dev/null

# A name has no limit, so try about the longest that a command line can carry.
"$PROGRAM" "$(yes 'Zoë Finch' | head -n 10000 | tr '\n' ' ')" -9223372036854775808 > long.svg
tail -n 1 long.svg | grep -q '</svg>'
"$PROGRAM" "$(yes 'Zoë-Finch' | head -n 10000 | tr '\n' '-')" 7 > barreled.svg
tail -n 1 barreled.svg | grep -q '</svg>'

# One that mixes directions, with brackets and isolates that never close, is put in order too.
"$PROGRAM" "$(yes "$(printf 'שרה (Ada\342\201\250 7')" | head -n 7000 | tr '\n' ' ')" 7 > mixed.svg
tail -n 1 mixed.svg | grep -q '</svg>'

# A note or a reason of that length is refused.
for option in --note --why; do
  code=0
  "$PROGRAM" Ada 7 "$option" "$(yes 'Zoë Finch' | head -n 10000 | tr '\n' ' ')" -o wordy.svg \
    2> error || code=$?
  test "$code" = 2
  test ! -e wordy.svg
  grep -q -e "$option: too long" error
done
