bin,grade,crew,date,start,end,end_date
101,premium,North,2027-03-01,07:00,08:00,
102,premium,North,2027-03-01,08:00,09:00,
103,export,North,2027-03-01,09:00,10:15,
104,premium,North,2027-03-01,10:15,12:00,
105,premium,North,2027-03-01,12:00,13:30,
106,export,North,2027-03-01,13:30,14:45,
107,export,North,2027-03-01,14:45,08:00,2027-03-02
108,local,North,2027-03-02,08:00,10:00,
109,juice,North,2027-03-02,10:00,12:00,
201,premium,South,2027-03-01,09:00,10:30,
202,premium,South,2027-03-01,10:30,12:15,
203,premium,South,2027-03-01,12:15,13:15,
204,premium,South,2027-03-01,13:15,14:10,
205,export,South,2027-03-01,14:10,15:00,
