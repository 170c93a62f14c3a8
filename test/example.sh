#!/bin/sh
# Lists the README's example with the built program, $PROGRAM.
set -e

example=$(dirname "$0")/../example
"$PROGRAM" list "$example/mail" --config "$example/office.json" > out
cat out

# The waits grow with the date, but the deadlines stay.
grep -q '3 waiting (. late), 0 answered, 0 finished' out
grep -q '^Tue 05 Jan .*17:00 .* Ann Lee .* Dripping tap$' out
grep -q '^Fri 08 Jan .*10:20 .* no heat\* .* Re: Boiler$' out
grep -q '^Sat 09 Jan .*12:00 .* Stair light$' out
