#!/bin/sh
# Builds the library for C, and runs the C programs against it. It runs in the package's folder.
#
# Each case is a function, and is listed at the end. It gets a shell and an empty folder of its own,
# so it can't depend on another. If one fails, its files are left in dist/case/.
set -eu

project=$PWD
hosts=$project/hosts/c
dist=$project/dist

# ---- Helpers ----

compile() { # SOURCE PROGRAM
  cc -O2 -Wall -Wextra -Werror -iquote "$dist/c" "$1" "$dist/c/libavanto.a" -lm -pthread -o "$2"
}

expect() { # WHAT ACTUAL EXPECTED
  [ "$2" = "$3" ] && return
  printf '%s\n  is:        %s\n  should be: %s\n' "$1" "$2" "$3" >&2
  exit 1
}

# Runs the club's program on some lines, in which \n and the like are escapes, and expects an exit
# code. It leaves the files `report` and `errors`.
club() ( # ARGUMENTS LINES [EXIT_CODE]
  printf '%b\n' "$2" | "$dist/club" $1 > report 2> errors && code=0 || code=$?
  expect "The exit code of club $1, given '$2'," "$code" "${3:-0}"
)

refuses() { # ARGUMENTS LINES MESSAGE
  club "$1" "$2" 1
  expect "The message from club $1, given '$2'," "$(cat errors)" "$3"
}

shows_usage() { # ARGUMENTS LINES
  club "$1" "$2" 2
  expect "The start of the message from club $1" "$(head -c 6 errors)" 'usage:'
  expect "The size of the report from club $1" "$(($(wc -c < report)))" 0
}

# Repeats a line for some days, and expects the last morning's undisturbed lake.
leaves_lake() { # DAYS LINE LAKE
  club "$timer" "$(yes -- "$2" | head -n "$1")"
  expect "The lake after $1 days of '$2'" "$(sed -n "$(($1 + 1))s/^[ 0-9.]*//p" report)" "$3"
}

# Expects each morning's work.
chops() { # ARGUMENTS LINES SUMMARY
  club "$1" "$2"
  expect "The work from club $1, given '$2'," \
    "$(awk '/^ *[0-9]/ { printf "%s%s kg, %s minutes", ($1 == 1 ? "" : "; "), $4, $5 }' report)" "$3"
}

# Expects each morning's minutes, pump hours, euros and mark, and then the totals.
plans() { # ARGUMENTS LINES SUMMARY
  club "$1" "$2"
  expect "The plan from club $1, given '$2'," \
    "$(awk '/^ *[0-9]/ { printf "%s %s %s%s; ", $5, $6, $7, $8 == "over" ? " over" : "" } /^Totals/' report)" "$3"
}

# Prints a number many times, with a space before each.
repeated() { # COUNT NUMBER
  for _ in $(seq "$1"); do printf ' %s' "$2"; done
}

readonly timer='18 7' planner='plan 750 25'
readonly weather='-6 -3 2 40 0 3.2'
readonly two_days="$weather
-9 -5 3 60 0 3.2"
readonly three_priced_days="$weather 1000
-9 -5 3 60 0 3.2$(repeated 15 3000)$(repeated 7 300)$(repeated 2 3000)
-2 2 4 20 1 2.9 1000"
readonly not_six='expected six numbers' not_priced='expected six numbers, and then 1 or 24 prices'
readonly bad_air='the air temperature is out of range' low_above_high='the low is above the high'

# ---- The tests and the example that are written in C ----

library_passes_its_c_tests() {
  compile "$hosts/tests.c" tests
  ./tests
}

club_passes_its_c_tests() {
  compile "$hosts/club_tests.c" club_tests
  ./club_tests
}

readme_example_prints_what_it_shows() {
  sed -n '/^```c$/,/^```$/p' "$project/README.md" | sed '1d;$d' > example.c
  sed -n '/^```text$/,/^```$/p' "$project/README.md" | sed '1d;$d' > shown
  compile example.c example
  ./example > printed
  diff shown printed
}

# ---- The club's program, on a timer ----

january_gives_its_report() {
  "$dist/club" $timer < "$hosts/january.txt" > report
  diff "$hosts/january.expected" report
}

timer_need_not_span_midnight() {
  chops '1 5' "$two_days" '1983 kg, 116 minutes; 216 kg, 27 minutes'
  chops '0 24' "$two_days" '587 kg, 43 minutes; 0 kg, 0 minutes'
}

timer_with_no_hours_never_pumps() {
  chops '7 7' "$two_days" '2333 kg, 133 minutes; 512 kg, 42 minutes'
  mv report unpumped
  for hours in '0 0' '24 0'; do
    club "$hours" "$two_days"
    expect "The report from club $hours" "$(cat report)" "$(cat unpumped)"
  done
}

lake_thaws_and_freezes_again() {
  club "$timer" '8 14 6 600 0 4\n8 14 6 600 0 4\n-9 -5 3 60 0 3.2'
  expect 'The three mornings' "$(sed -n 2,4p report)" "\
  1     81.6         406        0        0  black ice 2.5
  2      all           0        0        0  open water
  3     23.2         465        1        2  black ice 3.5"
}

# A comment may have any length, and may end like a day. A blank line may have any ending.
comments_and_blank_lines_are_skipped() {
  {
    for width in $(seq 0 600); do printf "#%${width}s-9 -5 3 60 0 3.2\n" ''; done
    printf '\n \t\n\r\n'
    awk '{ printf "%s\r\n", $0 }' "$hosts/january.txt"
  } | "$dist/club" $timer > report
  diff "$hosts/january.expected" report
}

# A number may also have a sign, a point or an exponent, and the last line needs no ending.
any_white_space_keeps_numbers_apart() {
  club "$timer" '-5 -5 2 40 0 3.2'
  printf ' -5.\t-5e0\v+2\f40 \r .0  32e-1' | "$dist/club" $timer | diff report -
}

trace_of_snow_lets_spring_ice_melt() {
  leaves_lake 14 '-6 1 2 500 0 3' 'black ice 3.4'
  leaves_lake 14 '-6 1 2 500 0.1 3' 'black ice 3.5, snow <0.1'
  leaves_lake 14 '-10 -3 2 500 0 3' 'black ice 16.3'
  leaves_lake 14 '-10 -3 2 500 0.1 3' 'black ice 16.4, snow <0.1'
}

# So at 1 degree it snows all day, and 50 is in range.
no_hour_is_warmer_than_the_high() {
  for high in 0.9999999 1; do
    leaves_lake 1 "-1.2 $high 2 0 24 3.2" 'black ice 14.9, slush 2.5, snow ice <0.1, snow 5.0'
  done

  club "$timer" '-14.4 50 2 40 0 3.2'
  expect 'The number of first mornings' "$(grep -c '^  1 ' report)" 1
  refuses "$timer" '-14.4 50.1 2 40 0 3.2' "day 1: $bad_air"
}

line_needs_six_numbers() {
  refuses "$timer" '-6 -3 2 40 0' "day 1: $not_six"
  refuses "$timer" '-6 -3 2 40 0.3.2' "day 1: $not_six"
  refuses "$timer" '-6-3 2 40 0 3.2' "day 1: $not_six"
  refuses "$timer" "\0000$weather" "day 1: $not_six"
  refuses "$timer" "$(printf '%-300s%s' "$weather" "$weather")" "day 1: $not_six"
}

reading_out_of_range_is_named() {
  refuses "$timer" '-6 -3 200 40 0 3.2' 'day 1: the wind is out of range'
  refuses "$timer" '-6 -3 2 1401 0 3' 'day 1: the sunlight is out of range'
  refuses "$timer" '-6 -3 2 40 4801 3.2' 'day 1: the precipitation is out of range'
  refuses "$timer" '-6 -3 2 40 0 31' 'day 1: the bottom water temperature is out of range'
}

temperatures_have_to_be_in_order_and_in_range() {
  from_coldest='-inf -61 -60 -9 -3 -2.99 0 4 50 51 inf'
  for low in $from_coldest; do
    is_in_order=false
    for high in $from_coldest; do
      if [ "$high" = "$low" ]; then is_in_order=true; fi
      day="$low $high 2 40 0 3.2"
      case "$is_in_order $low $high" in
        false*) refuses "$timer" "$day" "day 1: $low_above_high" ;;
        *inf* | *-61* | *51*) refuses "$timer" "$day" "day 1: $bad_air" ;;
        *) club "$timer" "$day" ;;
      esac
    done
  done

  refuses "$timer" 'nan 4 2 40 0 3.2' "day 1: $bad_air"
  refuses "$timer" '-9 nan 2 40 0 3.2' "day 1: $bad_air"
}

# The report ends after the morning before, with no map.
bad_day_stops_the_report() {
  club "$timer" '-5 -5 2 40 0 3.2'
  head -n 2 report > first_morning
  refuses "$timer" '-5 -5 2 40 0 3.2\n-3 -9 2 40 0 99' "day 2: $low_above_high"
  diff first_morning report
}

unreadable_weather_is_a_failure() {
  "$dist/club" $timer < "$hosts" > report 2> errors && code=0 || code=$?
  expect 'The exit code and the message' "$code $(cat errors)" "1 day 1: couldn't read the weather"
  expect "The report's number of lines" "$(($(wc -l < report)))" 1
}

unwritable_report_is_a_failure() {
  "$dist/club" $timer < "$hosts/january.txt" >&- 2> errors && code=0 || code=$?
  expect 'The exit code and the message' "$code $(cat errors)" "1 couldn't write the report"
}

# ---- The club's program, with a plan ----

week_gives_its_report() {
  "$dist/club" $planner < "$hosts/week.txt" > report
  diff "$hosts/week.expected" report
}

plan_shows_its_hours_and_costs() {
  plans "$planner" "$three_priced_days" \
    '43 all 1.80 over; 25 00-05 0.12; 20 off 0.00; Totals: 29 hours, 21.75 kWh, 1.92 euros and 88 minutes.'
}

# A cost may be below 0, and a small pump's energy isn't rounded away.
plan_takes_the_ends_of_its_ranges() {
  plans 'plan 750 0' "$weather\t-150 \r" \
    '43 all -0.27 over; Totals: 24 hours, 18.00 kWh, -0.27 euros and 43 minutes.'
  plans 'plan 1 0' "$weather -5000" \
    '43 all -0.01 over; Totals: 24 hours, 0.024 kWh, -0.01 euros and 43 minutes.'
  plans 'plan 100000 0' "$weather 50000" \
    '43 all 12000.00 over; Totals: 24 hours, 2400.00 kWh, 12000.00 euros and 43 minutes.'
}

plan_of_no_days_has_totals_and_a_map() {
  plans "$planner" '# none' 'Totals: 0 hours, 0.00 kWh, 0.00 euros and 0 minutes.'
  expect 'The heading' "$(head -n 1 report)" "$(head -n 1 "$hosts/week.expected")"
  expect "The map's number of rows" "$(grep -c '^[.=#]\{72\}$' report)" 33
}

club_takes_more_days_than_one_plan_can() {
  club 'plan 750 100000' "$(yes -- "$weather 1000" | head -n 20)"
  expect 'The number of days with the pump off' "$(grep -c ' off  *0.00 ' report)" 20
}

# The report ends after the morning before, with no totals and no map.
bad_day_stops_the_planned_report() {
  club "$planner" "$three_priced_days"
  head -n 4 report > first_mornings
  refuses "$planner" "$three_priced_days\n$weather 1000 1000" "day 4: $not_priced"
  diff first_mornings report
}

line_needs_1_or_24_prices() {
  for count in 0 2 23 25 1000; do
    refuses "$planner" "$weather$(repeated $count 1000)" "day 1: $not_priced"
  done

  refuses "$planner" '-6 -3 2 40 0' "day 1: $not_priced"
  refuses "$planner" "$weather-150" "day 1: $not_priced"
  refuses "$planner" '-6 -3 2 40 0.3.2 1000' "day 1: $not_priced"
}

price_has_to_be_whole_and_in_range() {
  for before in 0 23; do
    start=$weather$(repeated $before 1000)
    for price in -5001 50001 4294968296 18446744073709552616 -18446744073709552616; do
      refuses "$planner" "$start $price" 'day 1: the price is out of range'
    done

    for price in 10.5 1000.0 1,000 1e3 - nan cheap; do
      refuses "$planner" "$start $price" "day 1: the price isn't a whole number"
    done
  done
}

first_problem_in_a_priced_line_is_named() {
  refuses "$planner" '-3 -9 2 40 0 3.2 10.5' "day 1: the price isn't a whole number"
  refuses "$planner" '-3 -9 2 40 0 3.2 50001' "day 1: $low_above_high"
  refuses "$planner" '-6 -3 200 40 0 3.2 50001' 'day 1: the wind is out of range'
}

# ---- The club's program, either way ----

# That goes for anywhere in a line, whether they'd count as one number or as two.
numbers_that_run_together_are_refused() {
  for pair in 1-0 1+1 1.0.1 1..1 1e0.1 1e0+1; do
    for count in 5 6 7 29 30; do
      for position in $(seq "$count"); do
        line="$(repeated $((position - 1)) 1) $pair$(repeated $((count - position)) 1)"
        refuses "$planner" "$line" "day 1: $not_priced"
        if [ "$count" -le 6 ]; then refuses "$timer" "$line" "day 1: $not_six"; fi
      done
    done
  done
}

bad_arguments_get_the_usage_message() {
  for arguments in '25 7' '-1 7' '18 7x'; do shows_usage "$arguments" "$two_days"; done

  for arguments in '' plan 'plan 750' 'plan 750 25 1' 'plans 750 25' '18 7 25' 'plan 0 25' 'plan 100001 25' \
    'plan 750 -1' 'plan 750 100001' 'plan 7.5 25' 'plan 750 25m' 'plan 4294968046 25' 'plan 750 -'; do
    shows_usage "$arguments" "$(cat "$hosts/week.txt")"
  done
}

# ---- Running the cases ----

# The case isn't run as a condition, since that would turn off `set -e` inside it.
run() { # CASE
  rm -rf "$dist/case"
  mkdir "$dist/case"
  trap "echo 'test/hosts.sh: $1 failed' >&2" EXIT
  (
    cd "$dist/case"
    "$1"
  )
  trap - EXIT
}

stet build --lib c avanto.stet -o dist/c
compile "$hosts/club.c" "$dist/club"

run library_passes_its_c_tests
run club_passes_its_c_tests
run readme_example_prints_what_it_shows
run january_gives_its_report
run timer_need_not_span_midnight
run timer_with_no_hours_never_pumps
run lake_thaws_and_freezes_again
run comments_and_blank_lines_are_skipped
run any_white_space_keeps_numbers_apart
run trace_of_snow_lets_spring_ice_melt
run no_hour_is_warmer_than_the_high
run line_needs_six_numbers
run reading_out_of_range_is_named
run temperatures_have_to_be_in_order_and_in_range
run bad_day_stops_the_report
run unreadable_weather_is_a_failure
run unwritable_report_is_a_failure
run week_gives_its_report
run plan_shows_its_hours_and_costs
run plan_takes_the_ends_of_its_ranges
run plan_of_no_days_has_totals_and_a_map
run club_takes_more_days_than_one_plan_can
run bad_day_stops_the_planned_report
run line_needs_1_or_24_prices
run price_has_to_be_whole_and_in_range
run first_problem_in_a_priced_line_is_named
run numbers_that_run_together_are_refused
run bad_arguments_get_the_usage_message
