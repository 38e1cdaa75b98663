carrier,currency
AA,USD
BA,GBP
JL,JPY
LH,EUR
