#!/bin/sh
# Builds the library for C, and runs the C programs against it. It runs in the package's folder.
set -eu

stet build --lib c avanto.stet -o dist/c

compile() {
  cc -O2 -Wall -Wextra -Werror -iquote dist/c "hosts/c/$1.c" dist/c/libavanto.a -lm -pthread -o "dist/$1"
}

compile tests
dist/tests

compile club_tests
dist/club_tests

compile club
dist/club 18 7 < hosts/c/january.txt > dist/january.out
diff hosts/c/january.expected dist/january.out

# A comment of any length is skipped, even if it ends like a day. So are blank lines, with any ending.
{
  for width in $(seq 0 600); do printf "#%${width}s-9 -5 3 60 0 3.2\n" ''; done
  printf '\n \t\n\r\n'
  awk '{ printf "%s\r\n", $0 }' hosts/c/january.txt
} | dist/club 18 7 > dist/january.out
diff hosts/c/january.expected dist/january.out

# Gives the club's program one line for some days, and prints the last morning's undisturbed lake.
lake_after() {
  yes -- "$2" | head -n "$1" | dist/club 18 7 > dist/days.out
  sed -n "$(($1 + 1))s/^[ 0-9.]*//p" dist/days.out
}

# A trace of snow doesn't keep the spring's ice from melting.
test "$(lake_after 14 '-6 1 2 500 0 3')" = 'black ice 3.4'
test "$(lake_after 14 '-6 1 2 500 0.1 3')" = 'black ice 3.5, snow <0.1'
test "$(lake_after 14 '-10 -3 2 500 0 3')" = 'black ice 16.3'
test "$(lake_after 14 '-10 -3 2 500 0.1 3')" = 'black ice 16.4, snow <0.1'

# Expects the club's program to refuse a line of weather, with this message.
arguments='18 7'
refuses() {
  status=0
  printf '%b\n' "$1" | dist/club $arguments > dist/refused.out 2> dist/refusal.out || status=$?
  test "$status" = 1
  test "$(cat dist/refusal.out)" = "$2"
}

refuses '-6 -3 200 40 0 3.2' 'day 1: the wind is out of range'
refuses '-6 -3 2 40 0' 'day 1: expected six numbers'
refuses '-6 -3 2 40 0.3.2' 'day 1: expected six numbers'
refuses '-6-3 2 40 0 3.2' 'day 1: expected six numbers'
refuses '\0000-6 -3 2 40 0 3.2' 'day 1: expected six numbers'
refuses "$(printf '%-300s%s' '-6 -3 2 40 0 3.2' '-6 -3 2 40 0 3.2')" 'day 1: expected six numbers'

# A day whose low is above its high stops the report after the morning before, with no map.
refuses '-5 -5 2 40 0 3.2\n-3 -9 2 40 0 99' 'day 2: the low is above the high'
echo '-5 -5 2 40 0 3.2' | dist/club 18 7 > dist/one_day.out
head -n 2 dist/one_day.out | diff - dist/refused.out

# Any two temperatures, listed here from the coldest, run just if they're in order and in range.
temperatures='-inf -61 -60 -9 -3 -2.99 0 4 50 51 inf'
for low in $temperatures; do
  is_in_order=false
  for high in $temperatures; do
    if [ "$high" = "$low" ]; then is_in_order=true; fi
    day="$low $high 2 40 0 3.2"
    case "$is_in_order $low $high" in
      false*) refuses "$day" 'day 1: the low is above the high' ;;
      *inf* | *-61* | *51*) refuses "$day" 'day 1: the air temperature is out of range' ;;
      *) echo "$day" | dist/club 18 7 > /dev/null ;;
    esac
  done
done

# A low or a high that isn't a number is out of range too.
for temperatures in 'nan 4' '-9 nan'; do
  refuses "$temperatures 2 40 0 3.2" 'day 1: the air temperature is out of range'
done

# No hour is warmer than the day's high. So at 1 degree it snows all day, and 50 is in range.
for high in 0.9999999 1; do
  test "$(lake_after 1 "-1.2 $high 2 0 24 3.2")" = 'black ice 14.9, slush 2.5, snow ice <0.1, snow 5.0'
done

echo '-14.4 50 2 40 0 3.2' | dist/club 18 7 > dist/warm.out
grep -q '^  1 ' dist/warm.out
refuses '-14.4 50.1 2 40 0 3.2' 'day 1: the air temperature is out of range'

# It fails if it can't read the weather, or can't write its report.
status=0
dist/club 18 7 < hosts > dist/unread.out 2> dist/refusal.out || status=$?
test "$status $(cat dist/refusal.out)" = "1 day 1: couldn't read the weather"
test "$(wc -l < dist/unread.out)" -eq 1

status=0
dist/club 18 7 < hosts/c/january.txt >&- 2> dist/refusal.out || status=$?
test "$status $(cat dist/refusal.out)" = "1 couldn't write the report"

# Prints a price as many times as it's told to.
prices() { for _ in $(seq "$1"); do printf ' %s' "$2"; done; }

# Prints each morning's minutes, pump hours, euros and mark, and then the totals.
planned() {
  printf '%b\n' "$3" | dist/club plan "$1" "$2" > dist/planned.out
  awk '/^ *[0-9]/ { printf "%s %s %s%s; ", $5, $6, $7, $8 == "over" ? " over" : "" } /^Totals/' dist/planned.out
}

days="-6 -3 2 40 0 3.2 1000
-9 -5 3 60 0 3.2$(prices 15 3000)$(prices 7 300)$(prices 2 3000)
-2 2 4 20 1 2.9 1000"
test "$(planned 750 25 "$days")" = \
  '43 all 1.80 over; 25 00-05 0.12; 20 off 0.00; Totals: 29 hours, 21.75 kWh, 1.92 euros and 88 minutes.'

# A bad day stops the report after the morning before, with no totals and no map.
arguments='plan 750 25'
weather='-6 -3 2 40 0 3.2'
miscounted='expected six numbers, and then 1 or 24 prices'
refuses "$days\n$weather 1000 1000" "day 4: $miscounted"
head -n 4 dist/planned.out | diff - dist/refused.out

for count in 0 2 23 25 1000; do refuses "$weather$(prices $count 1000)" "day 1: $miscounted"; done
refuses '-6 -3 2 40 0' "day 1: $miscounted"
refuses "$weather-150" "day 1: $miscounted"
refuses '-6 -3 2 40 0.3.2 1000' "day 1: $miscounted"
refuses '-3 -9 2 40 0 3.2 50001' 'day 1: the low is above the high'
refuses '-6 -3 200 40 0 3.2 50001' 'day 1: the wind is out of range'
for before in 0 23; do
  for price in -5001 50001 4294968296 18446744073709552616 -18446744073709552616; do
    refuses "$weather$(prices $before 1000) $price" 'day 1: the price is out of range'
  done

  for price in 10.5 1000.0 1,000 1e3 - nan cheap; do
    refuses "$weather$(prices $before 1000) $price" "day 1: the price isn't a whole number"
  done
done

# Prints a line of as many numbers as it's told to, in which the one at a position is something else.
numbers_with() { echo "$(prices $(($2 - 1)) 1) $3$(prices $(($1 - $2)) 1)"; }

# Two numbers that run together are refused anywhere in a line, whether they'd count as one or as two.
for pair in 1-0 1+1 1.0.1 1..1 1e0.1 1e0+1; do
  for count in 5 6 7 29 30; do
    for position in $(seq "$count"); do
      line=$(numbers_with "$count" "$position" "$pair")
      arguments='plan 750 25'
      refuses "$line" "day 1: $miscounted"
      arguments='18 7'
      if [ "$count" -le 6 ]; then refuses "$line" 'day 1: expected six numbers'; fi
    done
  done
done

# Any white space will keep them apart, and a number may have a sign, a point or an exponent.
printf ' -5.\t-5e0\v+2\f40 \r .0  32e-1' | dist/club 18 7 | diff dist/one_day.out -

# A cost may be below 0, a small pump's energy isn't rounded away, and the ranges include their ends.
test "$(planned 750 0 "$weather\t-150 \r")" = \
  '43 all -0.27 over; Totals: 24 hours, 18.00 kWh, -0.27 euros and 43 minutes.'
test "$(planned 1 0 "$weather -5000")" = \
  '43 all -0.01 over; Totals: 24 hours, 0.024 kWh, -0.01 euros and 43 minutes.'
test "$(planned 100000 0 "$weather 50000")" = \
  '43 all 12000.00 over; Totals: 24 hours, 2400.00 kWh, 12000.00 euros and 43 minutes.'

# It takes more days than one plan can.
yes -- "$weather 1000" | head -n 20 | dist/club plan 750 100000 > dist/planned.out
test "$(grep -c ' off  *0.00 ' dist/planned.out)" = 20

dist/club plan 750 25 < hosts/c/week.txt > dist/week.out
diff hosts/c/week.expected dist/week.out

for arguments in '' plan 'plan 750' 'plan 750 25 1' 'plans 750 25' '18 7 25' 'plan 0 25' 'plan 100001 25' \
  'plan 750 -1' 'plan 750 100001' 'plan 7.5 25' 'plan 750 25m' 'plan 4294968046 25' 'plan 750 -'; do
  status=0
  dist/club $arguments < hosts/c/week.txt > dist/refused.out 2> dist/refusal.out || status=$?
  test "$status $(head -c 6 dist/refusal.out)" = '2 usage:'
  test ! -s dist/refused.out
done
