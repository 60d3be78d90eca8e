date,amount
2026-01-15,1850.25
2026-01-30,2310.00
2026-06-15,12400.00
2026-06-30,91250.75
2026-07-02,640.10
2026-12-31,8900.00
2027-01-01,75.40
