#!/bin/sh
# A deposit has to give way at most month ends.
#
# Twice-weekly tax on each month's 20th has 30 business days. Tax on its last day and the next 1st
# crosses the threshold, and so overtakes it, unless a period closes between those two days. That
# deposit is paid late under its second month, and every other one on the day that it's withheld.
. "$(dirname "$0")/large_common.sh"

write_rules 'reporting_period,2001-01-01,year' 'twice_weekly_business_days,2001-01-01,30' \
  'lookback_threshold,2001-01-01,at least 0'
write_holidays
awk -v years="$years" 'BEGIN {
  print "date,amount\n1998-07-01,0"
  split("31 28 31 30 31 30 31 31 30 31 30", last)
  for (year = 2001; year < 2001 + years; year++) for (month = 1; month <= 11; month++) {
    printf "%d-%02d-20,5000\n%d-%02d-%d,90000\n", year, month, year, month, last[month]
    printf "%d-%02d-01,20000\n", year, month + 1
  }
}' > withheld.csv
run
awk '$1 ~ /^[0-9]+$/ {
  if ($1 == 1) print "date,amount,for"
  gsub(",", "", $4)
  print ($5 == "next-day" ? substr($9, 1, 8) "10" : $7) "," $4 "," substr($NF, 1, 7)
}' out > payments.csv
spanning=$(grep -c ' next-day ' out)
[ "$spanning" -gt $((years * 6)) ]

run --payments payments.csv

expect_count ' next-day .* 110,000.00 LATE$' "$spanning"
expect_count ' unpaid$' 0
expect_count 'Left over$' 0
