#!/bin/sh
# Runs $PROGRAM on YEARS years of totals for 28 days a month, each of which is due the next business
# day. Each is paid on its own day, except for the last, which is paid a year later. It then
# runs with the first payment a cent short, which leaves a cent late at every deadline. Next,
# it runs on a cent for each of those days, so that every other month is carried. Last, it runs with
# a deposit that has to give way at most month ends.
set -eu
years=${YEARS:-300}

cat > rules.csv <<'END'
rule,from,value
reporting_period,2000-01-01,quarter
weekend,2000-01-01,sat sun
lookback_months,2000-01-01,12
lookback_gap_months,2000-01-01,6
lookback_threshold,2000-01-01,over 50000
monthly_due_day,2000-01-01,15
twice_weekly_closes,2000-01-01,tue fri
twice_weekly_business_days,2000-01-01,3
next_day_threshold,2000-01-01,at least 100000
switch_starts,2000-01-01,next day
switch_years,2000-01-01,1
penalty_tiers,2000-01-01,1:2% 6:5% 16:10%
shortfall_allowed,2000-01-01,100.00 or 2% by day 15
END

awk -v years="$years" 'BEGIN {
  print "date,amount\n1998-07-01,0" > "withheld.csv"
  print "date,amount,for" > "payments.csv"
  print "date" > "holidays.csv"
  for (year = 2000; year < 2000 + years; year++) {
    print year "-01-01" > "holidays.csv"
    for (month = 1; month <= 12; month++) for (day = 1; day <= 28; day++) {
      date = sprintf("%d-%02d-%02d", year, month, day)
      is_last = year == 1999 + years && month == 12 && day == 28
      print date ",100000.00" > "withheld.csv"
      print (is_last ? (year + 1) "-12-28" : date) ",100000.00," > "payments.csv"
    }
  }
}'

"$PROGRAM" withheld.csv --rules rules.csv --holidays holidays.csv --payments payments.csv > out

expect_count() {
  found=$(grep -c -- "$1" out || true)
  [ "$found" = "$2" ] || { echo "expected $2 lines with '$1', but found $found"; exit 1; }
}

days=$((years * 12 * 28))
expect_count ' next-day ' "$days"
expect_count 'paid on time$' $((days - 1))
expect_count '100,000.00 LATE$' 1
[ "$(awk '$1 == "Total" { gsub(",", "", $2); print $2 }' out)" = "${days}00000.00" ]

# Each deposit is now paid on its deadline, so the missing cent has to come from a later payment.
awk '$1 ~ /^[0-9]+$/ && $5 == "next-day" {
  if ($1 == 1) print "date,amount,for"
  print $3 "," ($1 == 1 ? "99999.99" : "100000.00") ","
}' out > short.csv
deadlines=$(cut -d, -f1 short.csv | sed 1d | sort -u | wc -l)

"$PROGRAM" withheld.csv --rules rules.csv --holidays holidays.csv --payments short.csv \
  --as-of "$((2000 + years))-12-31" --penalties > out

expect_count '^Overdue: 0.01$' 1
expect_count ' 0.01 LATE$' $((deadlines - 1))
expect_count ' 0.00  made up by ' $((deadlines - 1))
expect_count ' not yet  *0.01 .* 0.00  10.00% ' 1

# Each period holds two months. March and April make two deposits, as do September and October,
# since a quarter ends between them. Each deposit is paid whole under its first month.
echo 'monthly_minimum,2000-01-01,200.00' >> rules.csv
sed 's/,100000.00$/,0.01/' withheld.csv > small.csv
"$PROGRAM" small.csv --rules rules.csv --holidays holidays.csv > out
awk '$1 ~ /^[0-9]+$/ && $5 == "monthly" {
  if ($1 == 1) print "date,amount,for"
  print $3 "," $4 "," substr($7, 1, 7)
}' out > by_month.csv

"$PROGRAM" small.csv --rules rules.csv --holidays holidays.csv --payments by_month.csv > out

expect_count ' 0.56  monthly .* paid on time$' $((years * 4))
expect_count ' 0.28  monthly .* paid on time$' $((years * 4))
expect_count ' 0.28 had accumulated, which is under 200.00 ' $((years * 8))

# Twice-weekly tax on each month's 20th has 30 business days. Tax on its last day and the next 1st
# crosses the threshold, and so overtakes it, unless a period closes between those two days. That
# deposit is paid late under its second month, and every other one on the day that it's withheld.
printf '%s\n' 'reporting_period,2001-01-01,year' 'twice_weekly_business_days,2001-01-01,30' \
  'lookback_threshold,2001-01-01,at least 0' >> rules.csv
awk -v years="$years" 'BEGIN {
  print "date,amount\n1998-07-01,0"
  split("31 28 31 30 31 30 31 31 30 31 30", last)
  for (year = 2001; year < 2001 + years; year++) for (month = 1; month <= 11; month++) {
    printf "%d-%02d-20,5000\n%d-%02d-%d,90000\n", year, month, year, month, last[month]
    printf "%d-%02d-01,20000\n", year, month + 1
  }
}' > ends.csv
"$PROGRAM" ends.csv --rules rules.csv --holidays holidays.csv > out
awk '$1 ~ /^[0-9]+$/ {
  if ($1 == 1) print "date,amount,for"
  gsub(",", "", $4)
  print ($5 == "next-day" ? substr($9, 1, 8) "10" : $7) "," $4 "," substr($NF, 1, 7)
}' out > late.csv
spanning=$(grep -c ' next-day ' out)
[ "$spanning" -gt $((years * 6)) ]

"$PROGRAM" ends.csv --rules rules.csv --holidays holidays.csv --payments late.csv > out

expect_count ' next-day .* 110,000.00 LATE$' "$spanning"
expect_count ' unpaid$' 0
expect_count 'Left over$' 0
