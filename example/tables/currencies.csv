currency,decimals,rate
USD,2,1
EUR,2,0.9237
GBP,2,0.7865
JPY,0,151.37
