Ticket 220-1001: USD 1800.00, issued by LH

  Leg  Term                   Stated         USD   Rounding
  1    minimum LH-LEG         EUR 25.00    27.07  +0.004936
  2    agreement BA-ATLANTIC  GBP 400.00  508.58  -0.002327
  2    minimum ANY-LEG        USD 15.00    15.00
  3    minimum ANY-LEG        USD 15.00    15.00

  Leg  Route    Carrier  Class  Weight    Share  Basis
  1    FRA-LHR  LH       Y         406    73.04  406/7178 of 1291.42
  2    LHR-JFK  BA       Y        3451   508.58  agreement BA-ATLANTIC
  3    JFK-HND  JL       Y        6772  1218.38  6772/7178 of 1291.42
       Total                            1800.00

  Carrier    Share    Rate  Currency    Converted   Rounding  Payable
  LH         73.04  0.9237  EUR         67.467048  +0.002952    67.47
  BA        508.58  0.7865  GBP        399.998170  +0.001830   400.00
  JL       1218.38  151.37  JPY       184426.1806    -0.1806   184426

  Issuer  Owes    Share  Rate    Converted  Rounding      USD
  LH      BA     508.58     1   508.580000  0.000000   508.58
  LH      JL    1218.38     1  1218.380000  0.000000  1218.38

Ticket 125-2001: GBP 900.00, issued by BA

  Leg  Term                   Stated         GBP   Rounding
  1    minimum LH-LEG         EUR 25.00    21.29  +0.003327
  2    agreement BA-ATLANTIC  GBP 400.00  400.00
  2    minimum ANY-LEG        USD 15.00    11.80  +0.002500
  3    minimum ANY-LEG        USD 15.00    11.80  +0.002500

  Leg  Route    Carrier  Class  Weight   Share  Basis
  1    FRA-LHR  LH       Y         406  342.33  406/593 of 500.00
  2    LHR-JFK  BA       Y        3451  400.00  agreement BA-ATLANTIC
  3    JFK-BOS  AA       Y         187  157.67  187/593 of 500.00
       Total                            900.00

  Carrier   Share           Rate  Currency   Converted   Rounding  Payable
  LH       342.33  0.9237/0.7865  EUR       402.047325  +0.002675   402.05
  BA       400.00              1  GBP       400.000000   0.000000   400.00
  AA       157.67       1/0.7865  USD       200.470439  -0.000439   200.47

  Issuer  Owes   Share      Rate   Converted   Rounding     USD
  BA      LH    342.33  1/0.7865  435.257470  +0.002530  435.26
  BA      AA    157.67  1/0.7865  200.470439  -0.000439  200.47

Ticket 001-3001: USD 700.00, issued by AA

  Leg  Term              Stated        USD  Rounding
  1    minimum ANY-LEG   USD 15.00   15.00
  2    agreement BA-ALL  30%        210.00
  2    minimum ANY-LEG   USD 15.00   15.00
  3    agreement BA-ALL  30%        210.00
  3    minimum ANY-LEG   USD 15.00   15.00

  Leg  Route    Carrier  Class  Weight   Share  Basis
  1    BOS-JFK  AA       Y         187  280.00  187/187 of 280.00
  2    JFK-LHR  BA       Y        3451  210.00  agreement BA-ALL
  3    LHR-MAN  BA       Y         151  210.00  agreement BA-ALL
       Total                            700.00

  Carrier   Share    Rate  Currency   Converted  Rounding  Payable
  AA       280.00       1  USD       280.000000  0.000000   280.00
  BA       420.00  0.7865  GBP       330.330000  0.000000   330.33

  Issuer  Owes   Share  Rate   Converted  Rounding     USD
  AA      BA    420.00     1  420.000000  0.000000  420.00

Ticket 220-1002: EUR 1230.00, issued by LH

  Leg  Term                   Stated         EUR   Rounding
  1    minimum LH-LEG         EUR 25.00    25.00
  2    agreement BA-ATLANTIC  GBP 400.00  469.78  +0.002505
  2    minimum ANY-LEG        USD 15.00    13.86  +0.004500
  3    agreement JL-BUSINESS  60%         738.00
  3    minimum ANY-LEG        USD 15.00    13.86  +0.004500

  Agreement BA-ATLANTIC on leg 2 is SET ASIDE:
    leg 1 (FRA-LHR LH) would get EUR 22.22, below its minimum of EUR 25.00 (LH-LEG).

  Leg  Route    Carrier  Class  Weight    Share  Basis
  1    FRA-LHR  LH       J         406    51.79  406/3857 of 492.00
  2    LHR-JFK  BA       J        3451   440.21  3451/3857 of 492.00
  3    JFK-HND  JL       J        6772   738.00  agreement JL-BUSINESS
       Total                            1230.00

  Carrier   Share           Rate  Currency    Converted   Rounding  Payable
  LH        51.79              1  EUR         51.790000   0.000000    51.79
  BA       440.21  0.7865/0.9237  GBP        374.824256  -0.004256   374.82
  JL       738.00  151.37/0.9237  JPY       120938.6814    +0.3186   120939

  Issuer  Owes   Share      Rate   Converted   Rounding     USD
  LH      BA    440.21  1/0.9237  476.572480  -0.002480  476.57
  LH      JL    738.00  1/0.9237  798.960702  -0.000702  798.96

Settlement of 4 tickets

  Carrier  Tickets  Currency    Converted   Rounding  Payable
  AA             2  USD        480.470439  -0.000439   480.47
  BA             4  GBP       1505.152426  -0.002426  1505.15
  JL             2  JPY       305364.8620    +0.1380   305365
  LH             3  EUR        521.304373  +0.005627   521.31

Bills in USD

  Issuer  Owes  Tickets  Currency  Payable    Converted   Rounding      USD
  AA      BA          1  GBP        330.33   420.000000   0.000000   420.00
  BA      AA          1  USD        200.47   200.470439  -0.000439   200.47
  BA      LH          1  EUR        402.05   435.257470  +0.002530   435.26
  LH      BA          2  GBP        774.82   985.152480  -0.002480   985.15
  LH      JL          2  JPY        305365  2017.340702  -0.000702  2017.34

Transfers in USD

  From  To      USD
  AA    BA   219.53
  LH    BA   549.89
  LH    JL  2017.34

Balances in USD

  Carrier  Is owed     Owes       Net
  AA        200.47   420.00   -219.53
  BA       1405.15   635.73   +769.42
  JL       2017.34     0.00  +2017.34
  LH        435.26  3002.49  -2567.23
  Total    4058.22  4058.22      0.00
