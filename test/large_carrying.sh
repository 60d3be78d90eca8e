#!/bin/sh
# A cent is withheld each day, so every other month is carried, and each period holds two months.
# March and April make two deposits, as do September and October, since a quarter ends between them.
# Each deposit is paid whole under its first month.
. "$(dirname "$0")/large_common.sh"

write_rules 'monthly_minimum,2000-01-01,200.00'
write_holidays
write_daily_totals 0.01
run
awk '$1 ~ /^[0-9]+$/ && $5 == "monthly" {
  if ($1 == 1) print "date,amount,for"
  print $3 "," $4 "," substr($7, 1, 7)
}' out > payments.csv

run --payments payments.csv

expect_count ' 0.56  monthly .* paid on time$' $((years * 4))
expect_count ' 0.28  monthly .* paid on time$' $((years * 4))
expect_count ' 0.28 had accumulated, which is under 200.00 ' $((years * 8))
