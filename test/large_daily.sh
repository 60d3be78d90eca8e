#!/bin/sh
# Each day's total is due on the next business day. Each is paid on its own day, except for the last,
# which is paid a year later.
. "$(dirname "$0")/large_common.sh"

write_rules
write_holidays
write_daily_totals 100000.00
awk -F, -v year=$((1999 + years)) 'NR == 1 { print "date,amount,for" }
  NR > 2 { print ($1 == year "-12-28" ? (year + 1) "-12-28" : $1) "," $2 "," }
' withheld.csv > payments.csv

run --payments payments.csv

expect_count ' next-day ' "$days"
expect_count 'paid on time$' $((days - 1))
expect_count '100,000.00 LATE$' 1
[ "$(awk '$1 == "Total" { gsub(",", "", $2); print $2 }' out)" = "${days}00000.00" ]
