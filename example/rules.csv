rule,from,value,source
reporting_period,2020-01-01,year,
weekend,2020-01-01,sat sun,
lookback_months,2020-01-01,12,
lookback_gap_months,2020-01-01,12,
lookback_threshold,2020-01-01,over 50000.00,Tax manual 4.1
lookback_total,2026-01-01,42000.00,2024 return
monthly_due_day,2020-01-01,15,
twice_weekly_closes,2020-01-01,tue fri,
twice_weekly_business_days,2020-01-01,3,
next_day_threshold,2020-01-01,at least 100000.00,Tax manual 4.3
switch_starts,2020-01-01,next day,
switch_years,2020-01-01,1,
lookback_total,2027-01-01,47500.00,2025 return
penalty_tiers,2020-01-01,1:2% 6:5% 16:10%,Tax manual 7.1
shortfall_allowed,2020-01-01,100.00 or 2% by day 15,Tax manual 7.2
