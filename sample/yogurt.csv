date,sold,shelf_empty
2026-09-07,7,no
2026-09-08,8,no
2026-09-09,7,no
2026-09-10,8,no
2026-09-11,10,no
2026-09-12,16,no
2026-09-13,4,yes
2026-09-14,0,yes
2026-09-15,0,yes
2026-09-16,9,no
2026-09-17,10,no
2026-09-18,14,no
2026-09-19,10,no
2026-09-20,14,no
2026-09-21,9,no
2026-09-22,8,no
2026-09-23,3,no
2026-09-24,0,yes
2026-09-25,10,no
2026-09-26,15,no
2026-09-27,12,no
2026-09-28,8,no
2026-09-29,8,no
2026-09-30,6,no
2026-10-01,10,no
2026-10-02,14,no
2026-10-03,0,yes
2026-10-04,17,no
2026-10-05,10,no
2026-10-06,10,no
2026-10-07,6,no
2026-10-08,7,no
2026-10-09,12,no
2026-10-10,10,yes
2026-10-11,13,no
2026-10-12,9,no
2026-10-13,6,no
2026-10-14,5,no
2026-10-15,7,no
2026-10-16,17,no
2026-10-17,14,no
2026-10-18,1,yes
2026-10-19,0,yes
2026-10-20,0,yes
2026-10-21,8,no
2026-10-22,13,no
2026-10-23,2,no
2026-10-24,8,no
2026-10-25,6,no
2026-10-26,3,no
2026-10-27,5,no
2026-10-28,4,no
2026-10-29,0,yes
2026-10-30,0,yes
2026-10-31,0,yes
2026-11-01,8,no
2026-11-02,7,no
2026-11-03,5,no
2026-11-04,5,no
2026-11-05,2,no
2026-11-06,9,no
2026-11-07,7,no
2026-11-08,5,no
2026-11-09,0,yes
2026-11-10,0,yes
2026-11-11,6,no
2026-11-12,13,no
2026-11-13,6,no
2026-11-14,11,no
2026-11-15,12,no
2026-11-16,12,no
2026-11-17,9,no
2026-11-18,3,no
2026-11-19,0,yes
2026-11-20,14,no
2026-11-21,14,no
2026-11-22,7,no
2026-11-23,11,no
2026-11-24,10,no
2026-11-25,8,no
2026-11-26,8,yes
2026-11-27,15,no
2026-11-28,24,no
2026-11-29,13,no
2026-11-30,9,no
2026-12-01,8,no
2026-12-02,4,no
2026-12-03,13,no
2026-12-04,16,no
2026-12-05,19,no
2026-12-06,4,no
2026-12-07,6,no
2026-12-08,9,no
2026-12-09,4,no
2026-12-10,11,no
2026-12-11,20,no
2026-12-12,15,no
2026-12-13,20,no
2026-12-14,6,yes
2026-12-15,0,yes
2026-12-16,11,no
2026-12-17,13,no
2026-12-18,17,no
2026-12-19,27,no
2026-12-20,11,no
2026-12-21,5,yes
2026-12-22,0,yes
2026-12-23,10,no
2026-12-24,8,no
2026-12-25,20,no
2026-12-26,28,no
2026-12-27,12,no
