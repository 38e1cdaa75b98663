id,carrier,from,to,class,percent,amount,currency
BA-ALL,BA,,,,30,,
BA-ATLANTIC,BA,LHR,JFK,,,400,GBP
JL-BUSINESS,JL,,,J,60,,
