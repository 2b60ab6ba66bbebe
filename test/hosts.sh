#!/bin/sh
# Builds the library for C, and runs the C programs against it. It runs in the package's folder.
set -eu

stet build --lib c avanto.stet -o dist/c

compile() {
  cc -O2 -Wall -Wextra -Werror -iquote dist/c "hosts/c/$1.c" dist/c/libavanto.a -lm -pthread -o "dist/$1"
}

compile tests
dist/tests

compile club
dist/club 18 7 < hosts/c/january.txt > dist/january.out
diff hosts/c/january.expected dist/january.out

# A comment of any length is skipped, even if it ends like a day. So are blank lines, with any ending.
{
  for width in $(seq 0 600); do printf "#%${width}s-9 -5 3 60 0 3.2\n" ''; done
  printf '\n \t\n\r\n'
  awk '{ printf "%s\r\n", $0 }' hosts/c/january.txt
} | dist/club 18 7 > dist/january.out
diff hosts/c/january.expected dist/january.out

# Expects the club's program to refuse a line of weather, with this message.
refuses() {
  status=0
  printf '%b\n' "$1" | dist/club 18 7 > dist/refused.out 2> dist/refusal.out || status=$?
  test "$status" = 1
  test "$(cat dist/refusal.out)" = "$2"
}

refuses '-6 -3 200 40 0 3.2' 'day 1: the wind is out of range'
refuses '-6 -3 2 40 0' 'day 1: expected six numbers'
refuses '\0000-6 -3 2 40 0 3.2' 'day 1: expected six numbers'
refuses "$(printf '%-300s%s' '-6 -3 2 40 0 3.2' '-6 -3 2 40 0 3.2')" 'day 1: expected six numbers'

# A day whose low is above its high stops the report after the morning before, with no map.
refuses '-5 -5 2 40 0 3.2\n-3 -9 2 40 0 99' 'day 2: the low is above the high'
echo '-5 -5 2 40 0 3.2' | dist/club 18 7 > dist/one_day.out
head -n 2 dist/one_day.out | diff - dist/refused.out

# Any two temperatures, listed here from the coldest, run just if they're in order and in range.
temperatures='-inf -61 -60 -9 -3 -2.99 0 4 50 51 inf'
for low in $temperatures; do
  is_in_order=false
  for high in $temperatures; do
    if [ "$high" = "$low" ]; then is_in_order=true; fi
    day="$low $high 2 40 0 3.2"
    case "$is_in_order $low $high" in
      false*) refuses "$day" 'day 1: the low is above the high' ;;
      *inf* | *-61* | *51*) refuses "$day" 'day 1: the air temperature is out of range' ;;
      *) echo "$day" | dist/club 18 7 > /dev/null ;;
    esac
  done
done

# It fails if it can't read the weather, or can't write its report.
status=0
dist/club 18 7 < hosts > dist/unread.out 2> dist/refusal.out || status=$?
test "$status $(cat dist/refusal.out)" = "1 day 1: couldn't read the weather"
test "$(wc -l < dist/unread.out)" -eq 1

status=0
dist/club 18 7 < hosts/c/january.txt >&- 2> dist/refusal.out || status=$?
test "$status $(cat dist/refusal.out)" = "1 couldn't write the report"

compile largest
dist/largest
