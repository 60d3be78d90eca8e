# What the large_*.sh scripts share. Each runs $PROGRAM on YEARS years of totals, in a folder of its
# own. This file has no #! line, so that it isn't run as a test.
set -eu
years=${YEARS:-300}
days=$((years * 12 * 28))

# Writes rules.csv, with each argument as one more row.
write_rules() {
  printf '%s\n' 'rule,from,value' \
    'reporting_period,2000-01-01,quarter' \
    'weekend,2000-01-01,sat sun' \
    'lookback_months,2000-01-01,12' \
    'lookback_gap_months,2000-01-01,6' \
    'lookback_threshold,2000-01-01,over 50000' \
    'monthly_due_day,2000-01-01,15' \
    'twice_weekly_closes,2000-01-01,tue fri' \
    'twice_weekly_business_days,2000-01-01,3' \
    'next_day_threshold,2000-01-01,at least 100000' \
    'switch_starts,2000-01-01,next day' \
    'switch_years,2000-01-01,1' \
    'penalty_tiers,2000-01-01,1:2% 6:5% 16:10%' \
    'shortfall_allowed,2000-01-01,100.00 or 2% by day 15' \
    "$@" > rules.csv
}

write_holidays() {
  awk -v years="$years" 'BEGIN {
    print "date"
    for (year = 2000; year < 2000 + years; year++) print year "-01-01"
  }' > holidays.csv
}

# Writes withheld.csv, with the amount $1 on the first 28 days of each month.
write_daily_totals() {
  awk -v years="$years" -v amount="$1" 'BEGIN {
    print "date,amount\n1998-07-01,0"
    for (year = 2000; year < 2000 + years; year++) {
      for (month = 1; month <= 12; month++) for (day = 1; day <= 28; day++) {
        printf "%d-%02d-%02d,%s\n", year, month, day, amount
      }
    }
  }' > withheld.csv
}

# Prints the calendar to the file `out`, with any more options that are given.
run() {
  "$PROGRAM" withheld.csv --rules rules.csv --holidays holidays.csv "$@" > out
}

expect_count() {
  found=$(grep -c -- "$1" out || true)
  [ "$found" = "$2" ] || { echo "expected $2 lines with '$1', but found $found"; exit 1; }
}
