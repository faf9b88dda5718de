tablet,time,level,app,slot
Zed,2027-01-05 18:00,100,Asleep,4
Zed,2027-01-05 21:00,100,Asleep,4
Zed,2027-01-06 00:00,100,Asleep,4
Zed,2027-01-06 03:00,100,Asleep,4
Zed,2027-01-06 06:00,100,Asleep,4
Zed,2027-01-06 08:00,100,Asleep,4
Zed,2027-01-06 09:00,80,E-reader,
Zed,2027-01-06 10:00,60,E-reader,
Zed,2027-01-06 11:00,40,E-reader,
Zed,2027-01-06 12:00,20,E-reader,
Zed,2027-01-06 13:00,0,E-reader,
Zed,2027-01-06 18:00,100,Asleep,4
Zed,2027-01-06 21:00,100,Asleep,4
Zed,2027-01-07 00:00,100,Asleep,4
Zed,2027-01-07 03:00,100,Asleep,4
Zed,2027-01-07 06:00,100,Asleep,4
Zed,2027-01-07 08:00,100,Asleep,4
Zed,2027-01-07 09:00,80,E-reader,
Zed,2027-01-07 10:00,60,E-reader,
Zed,2027-01-07 11:00,40,E-reader,
Zed,2027-01-07 12:00,20,E-reader,
Zed,2027-01-07 13:00,0,E-reader,
