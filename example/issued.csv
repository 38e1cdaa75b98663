ticket,issuer,fare,currency,legs
220-1001,LH,1800.00,USD,FRA-LHR LH Y; LHR-JFK BA Y; JFK-HND JL Y
125-2001,BA,900.00,GBP,FRA-LHR LH Y; LHR-JFK BA Y; JFK-BOS AA Y
001-3001,AA,700.00,USD,BOS-JFK AA Y; JFK-LHR BA Y; LHR-MAN BA Y
220-1002,LH,1230.00,EUR,FRA-LHR LH J; LHR-JFK BA J; JFK-HND JL J
