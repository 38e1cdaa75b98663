id,carrier,from,to,class,percent,amount,currency
ANY-LEG,,,,,,15,USD
LH-LEG,LH,,,,,25,EUR
