date,name,role,score
2026-12-29,Ed,tank,7123
2026-12-29,Flo,damage,33
2026-12-29,Ann,damage,17
2026-12-29,Cy,healer,5549
2026-12-29,Hal,tank,10148
2026-12-29,Ivy,damage,17
2026-12-29,Gus,damage,17
2026-12-29,Bo,healer,4376
2026-12-30,Ann,tank,6656
2026-12-30,Di,damage,22
2026-12-30,Hal,damage,27
2026-12-30,Gus,healer,4261
2026-12-30,Bo,tank,6871
2026-12-30,Flo,damage,30
2026-12-30,Ivy,damage,15
2026-12-30,Ed,healer,3723
2027-01-04,Gus,tank,11832
2027-01-04,Di,damage,25
2027-01-04,Ivy,damage,17
2027-01-04,Ed,healer,3879
2027-01-04,Bo,tank,6717
2027-01-04,Cy,damage,31
2027-01-04,Flo,damage,29
2027-01-04,Hal,healer,6961
2027-01-05,Ann,tank,6700
2027-01-05,Gus,damage,16
2027-01-05,Bo,damage,17
2027-01-05,Di,healer,3707
2027-01-05,Ed,tank,7143
2027-01-05,Cy,damage,27
2027-01-05,Flo,damage,32
2027-01-05,Hal,healer,6782
