#!/bin/sh
# Daily deposits are each paid on their deadline, but the first payment is a cent short. The missing
# cent has to come from a later payment, which leaves a cent late at every deadline.
. "$(dirname "$0")/large_common.sh"

write_rules
write_holidays
write_daily_totals 100000.00
run
awk '$1 ~ /^[0-9]+$/ && $5 == "next-day" {
  if ($1 == 1) print "date,amount,for"
  print $3 "," ($1 == 1 ? "99999.99" : "100000.00") ","
}' out > payments.csv
deadlines=$(cut -d, -f1 payments.csv | sed 1d | sort -u | wc -l)

run --payments payments.csv --as-of "$((2000 + years))-12-31" --penalties

expect_count '^Overdue: 0.01$' 1
expect_count ' 0.01 LATE$' $((deadlines - 1))
expect_count ' 0.00  made up by ' $((deadlines - 1))
expect_count ' not yet  *0.01 .* 0.00  10.00% ' 1
