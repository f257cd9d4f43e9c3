#!/bin/sh
# Runs logs of a million entries through the built program, in the shapes that cost it most.
set -eu

# Writes a firm of $1 circuits, which only has one replaced after $2 leaks.
write_firm() {
  awk -v count="$1" -v leaks="$2" 'BEGIN {
    printf "{\"policy\":{\"leak_limit_percent\":10,\"repair_days\":30,\"follow_up_days\":10,"
    printf "\"inspection_days\":365,\"extra_inspection_days\":90,\"quiet_days\":365,"
    printf "\"plan_after_leaks\":2,\"replace_after_leaks\":%d,\"repeat_days\":36500,", leaks
    printf "\"chronic_percent\":1000000000,\"replacement_days\":365},\"circuits\":["
    for (i = 0; i < count; i++) {
      printf "%s{\"name\":\"c%d\",\"capacity_grams\":10000,\"since\":\"2000-01-01\"}", i ? "," : "", i
    }
    print "]}"
  }' > firm.json
}

# Writes a log by this awk code. Its date(n) counts 28 days to a month, and so 336 to a year.
write_log() {
  awk 'function date(n) { return sprintf("%d-%02d-%02d", 2000 + int(n / 336), 1 + int(n / 28) % 12, 1 + n % 28) }
    BEGIN { print "date,circuit,event,grams"; '"$1"' }' > log.csv
}

# Expects the report on the day $1 to have $2 lines with the text $3.
expect_lines() {
  "$PROGRAM" firm.json log.csv --on "$1" > out
  found=$(grep -cF -- "$3" out || true)
  [ "$found" = "$2" ] || { echo "expected $2 lines with '$3', but found $found"; exit 1; }
}

# Many circuits, with the latest entries first.
write_firm 50000 3
write_log 'for (n = 19; n >= 0; n--) for (i = 0; i < 50000; i++) print date(n) ",c" i ",added,60"'
expect_lines 2000-03-01 50000 'OVERDUE, was due 2000-02-16'

# Before they go over the limit, each has a top-up amount.
expect_lines 2000-01-16 50000 'up to 40 g may be added today'

# One circuit that's topped up nearly every day, so that its year is always full.
write_firm 1 3
write_log 'for (n = 0; n < 1008000; n++) print date(n) ",c0,added,1"'
expect_lines 4999-12-28 1 '3.36% a year (336 g)'

# One circuit with a quarter of a million recent leaks.
write_firm 1 250000
write_log 'for (n = 0; n < 250000; n++) {
  at = date(int(n / 1000)) ",c0,"
  print at "added,2000\n" at "repaired,\n" at "initial_passed,\n" at "follow_up_passed,"
}'
expect_lines 2001-01-01 1 'replace, due 2001-09-26'

# One repair that's sent back to the work again and again, with write-offs and empty rows between.
write_firm 1 3
write_log 'for (n = 0; n < 125000; n++) {
  at = date(n * 12) ",c0,"
  print at "added,2000\n" at "repaired,\n" at "initial_passed,\n,,,"
  print at "recovered,5\n" at "written_off,5\n , \n,,,,,,"
}'
expect_lines 6500-01-01 1 'follow-up test, OVERDUE, was due 2000-01-23 (opened 2000-01-01)'

# One repair that's worked on in each of 200,000 shutdowns, with one day of gas between them. Only
# those days use up its time.
write_firm 1 3
write_log 'for (n = 0; n < 200000; n++) {
  at = date(n * 10) ",c0,"
  print at "added,1\n" at "shut_down,"
  at = date(n * 10 + 5) ",c0,"
  print at "repaired,\n" at "initial_passed,\n" at "follow_up_passed,"
}'
expect_lines 8000-01-01 200000 "follow-up test didn't count, as the circuit was shut down"
expect_lines 8000-01-01 1 'follow-up test, OVERDUE, was due 2001-04-01 (opened 2000-01-06)'

# One overcharged circuit that's emptied, inspected and refilled a quarter of a million times.
write_firm 1 3
write_log 'for (n = 0; n < 250000; n++) {
  at = date(n) ",c0,"
  print at "recovered,12500\n" at "inspection_passed,\n" at "written_off,2500\n" at "added,10000"
}'
expect_lines 3000-01-01 250000 "inspection didn't count, as most of the gas was out"
