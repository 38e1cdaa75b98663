Ticket 220-1001: USD 1800.00

  Leg  Term                   Stated         USD   Rounding
  1    minimum LH-LEG         EUR 25.00    27.07  +0.004936
  2    agreement BA-ATLANTIC  GBP 400.00  508.58  -0.002327
  2    minimum ANY-LEG        USD 15.00    15.00
  3    minimum ANY-LEG        USD 15.00    15.00

  Leg  Route    Carrier  Class  Weight    Share  Basis
  1    FRA-LHR  LH       Y         406    73.04  406/7178 of 1291.42
  2    LHR-JFK  BA       Y        3451   508.58  agreement BA-ATLANTIC
  3    JFK-HND  JL       Y        6772  1218.38  6772/7178 of 1291.42
       Total                            1800.00

  Carrier    Share    Rate  Currency    Converted   Rounding  Payable
  LH         73.04  0.9237  EUR         67.467048  +0.002952    67.47
  BA        508.58  0.7865  GBP        399.998170  +0.001830   400.00
  JL       1218.38  151.37  JPY       184426.1806    -0.1806   184426

Ticket 220-1002: EUR 1230.00

  Leg  Term                   Stated         EUR   Rounding
  1    minimum LH-LEG         EUR 25.00    25.00
  2    agreement BA-ATLANTIC  GBP 400.00  469.78  +0.002505
  2    minimum ANY-LEG        USD 15.00    13.86  +0.004500
  3    agreement JL-BUSINESS  60%         738.00
  3    minimum ANY-LEG        USD 15.00    13.86  +0.004500

  Agreement BA-ATLANTIC on leg 2 is SET ASIDE:
    leg 1 (FRA-LHR LH) would get EUR 22.22, below its minimum of EUR 25.00 (LH-LEG).

  Leg  Route    Carrier  Class  Weight    Share  Basis
  1    FRA-LHR  LH       J         406    51.79  406/3857 of 492.00
  2    LHR-JFK  BA       J        3451   440.21  3451/3857 of 492.00
  3    JFK-HND  JL       J        6772   738.00  agreement JL-BUSINESS
       Total                            1230.00

  Carrier   Share           Rate  Currency    Converted   Rounding  Payable
  LH        51.79              1  EUR         51.790000   0.000000    51.79
  BA       440.21  0.7865/0.9237  GBP        374.824256  -0.004256   374.82
  JL       738.00  151.37/0.9237  JPY       120938.6814    +0.3186   120939

Ticket 125-2001: GBP 210.00

  Leg  Term              Stated       GBP   Rounding
  1    agreement BA-ALL  30%        63.00
  1    minimum ANY-LEG   USD 15.00  11.80  +0.002500
  2    minimum ANY-LEG   USD 15.00  11.80  +0.002500
  3    minimum ANY-LEG   USD 15.00  11.80  +0.002500

  Agreement BA-ALL on leg 1 is SET ASIDE:
    leg 3 (JFK-BOS AA) would get GBP 7.56, below its minimum of GBP 11.80 (ANY-LEG).

  Leg  Route    Carrier  Class  Weight   Share  Basis
  1    MAN-LHR  BA       Y         151   11.80  raised to its minimum
  2    LHR-JFK  AA       Y        3451  186.40  3451/3451 of 186.40
  3    JFK-BOS  AA       Y         187   11.80  raised to its minimum
       Total                            210.00

  Carrier   Share      Rate  Currency   Converted   Rounding  Payable
  BA        11.80         1  GBP        11.800000   0.000000    11.80
  AA       198.20  1/0.7865  USD       252.002543  -0.002543   252.00

Settlement of 3 tickets

  Carrier  Tickets  Currency    Converted   Rounding  Payable
  AA             1  USD        252.002543  -0.002543   252.00
  BA             3  GBP        786.622426  -0.002426   786.62
  JL             2  JPY       305364.8620    +0.1380   305365
  LH             2  EUR        119.257048  +0.002952   119.26
