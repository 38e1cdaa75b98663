ticket,fare,currency,legs
220-1001,1800.00,USD,FRA-LHR LH Y; LHR-JFK BA Y; JFK-HND JL Y
220-1002,1230.00,EUR,FRA-LHR LH J; LHR-JFK BA J; JFK-HND JL J
125-2001,210.00,GBP,MAN-LHR BA Y; LHR-JFK AA Y; JFK-BOS AA Y
