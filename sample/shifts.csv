picker,crew,date,start,end
Ana,North,2027-03-01,07:00,11:00
Ana,North,2027-03-01,11:30,15:00
Hēmi,North,2027-03-01,07:00,11:00
Hēmi,South,2027-03-01,11:30,15:00
Mele,South,2027-03-01,09:00,11:00
Mele,South,2027-03-01,11:30,15:00
Ana,North,2027-03-02,07:00,12:00
Hēmi,North,2027-03-02,07:00,12:00
Mele,North,2027-03-02,10:30,12:00
