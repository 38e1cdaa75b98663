# prorate

Divides an airline fare among the carriers that fly its legs. Each leg gets its most specific
agreement, unless that would leave another leg below its minimum, and the rest goes by weight. It
prints the working for each ticket, and what each carrier is paid in its own currency.

    stet build
    tmp/main example/itineraries.csv --tables example/tables

That prints [example/report.txt](example/report.txt). Here is part of it:

    Agreement BA-ATLANTIC on leg 2 is SET ASIDE:
      leg 1 (FRA-LHR LH) would get EUR 22.22, below its minimum of EUR 25.00 (LH-LEG).

    Leg  Route    Carrier  Class  Weight    Share  Basis
    1    FRA-LHR  LH       J         406    51.79  406/3857 of 492.00
    2    LHR-JFK  BA       J        3451   440.21  3451/3857 of 492.00
    3    JFK-HND  JL       J        6772   738.00  agreement JL-BUSINESS
         Total                            1230.00

    Carrier   Share           Rate  Currency    Converted   Rounding  Payable
    LH        51.79              1  EUR         51.790000   0.000000    51.79
    BA       440.21  0.7865/0.9237  GBP        374.824256  -0.004256   374.82
    JL       738.00  151.37/0.9237  JPY       120938.6814    +0.3186   120939

| Exit code | Meaning |
|-|-|
| 0 | Every ticket was settled. |
| 1 | Some were refused, as when a route has no weight. The report names them, and settles the rest. |
| 2 | A file or the command line is wrong. Nothing is settled, and the message says where. |
| 3 | The report couldn't be written in full. |

## The files

They're all CSV with a row of headings, and the folder needs all five tables, even one that has only
its headings. Codes are in capitals.

| File | Columns | |
|-|-|-|
| the itineraries | `ticket,fare,currency,legs` | Legs look like `FRA-LHR LH; LHR-JFK BA J`: a route, a carrier and perhaps a class. |
| weights.csv | `from,to,weight` | A whole number from 1 up, such as miles. It holds both ways, unless the way back is listed too. |
| agreements.csv | `id,carrier,from,to,class,percent,amount,currency` | Give a percent of the whole fare, or an amount and its currency. |
| minimums.csv | the same | A leg that no row covers has a minimum of zero. |
| carriers.csv | `carrier,currency` | The currency that the carrier is paid in. |
| currencies.csv | `currency,decimals,rate` | How much of it one unit of a base currency buys. Any base will do. |

An agreement or a minimum covers the legs that match its `carrier`, `from`, `to` and `class`, where a
blank matches anything. The most specific is the one that fills in the most of those four. Among as
many, they count in that order. [NOTES.md](NOTES.md) has the finer rules.

## What's proved

For every fare, given its legs' weights, minimums and agreed amounts:

- The shares add up to the fare, and no leg gets less than its minimum. The division always ends, and
  is refused only if the minimums add up to more than the fare.
- An agreement that isn't set aside is paid in full. Its leg gets more only to reach its own minimum,
  or if every leg has a standing agreement and some of the fare is left.
- One that's set aside names another leg that would fall below its minimum if the agreement were
  honored beside those that stand. If every leg would then have an agreement, that minimum is the
  other leg's agreed amount.
- What the agreements and the raised minimums leave is divided by weight, to within one unit.

And for the steps on either side:

- If any agreement or minimum covers a leg, one is found, and none that covers it has more conditions.
- Given each leg's carrier and share, every carrier is paid the sum of its own shares, converted to
  the nearest unit. No other carrier's share or rate goes into it.

## What's only tested

The proofs don't cover arithmetic that overflows. A ticket whose amounts are too large is refused
first, which is tested. So are:

- which agreement gives way, and when a leg is raised to its minimum instead, against a plain model
- reading the files, refusing a repeated ticket, ties between agreements, percentages, currencies'
  decimals, handing each leg's terms and share to the next step, the totals, and all that's printed

test/audit.py runs the built program on 10,000 random tickets, and checks the printed shares and
settlements with exact fractions. A million tickets took 13 seconds and 900 MB.
