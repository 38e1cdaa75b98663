from,to,weight
FRA,LHR,406
LHR,JFK,3451
JFK,HND,6772
LHR,MAN,151
JFK,BOS,187
