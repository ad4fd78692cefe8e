from,rate,picker
2027-03-01,23.95,
2027-03-02,24.50,
2027-03-01,26.35,Ana
