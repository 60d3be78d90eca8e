date,amount,for
2026-02-17,4160.25,2026-01
2026-07-06,103650.75,2026
2026-07-08,640.10,2026
2027-01-06,8900.00,2026
