# prorate

Divides an airline fare among the carriers that fly its legs. Each leg gets its most specific
agreement, unless that would push another leg below its minimum, and the rest goes by weight. It
prints the working for each ticket, and what each carrier is paid in its own currency. It can also
say who owes whom, and write a ledger for the accounts.

    stet build
    tmp/main example/itineraries.csv --tables example/tables

That prints [example/report.txt](example/report.txt). Here is part of it:

    Agreement BA-ATLANTIC on leg 2 is SET ASIDE:
      leg 1 (FRA-LHR LH) would get EUR 22.22, below its minimum of EUR 25.00 (LH-LEG).

    Leg  Route    Carrier  Class  Weight    Share  Basis
    1    FRA-LHR  LH       J         406    51.79  406/3857 of 492.00
    2    LHR-JFK  BA       J        3451   440.21  3451/3857 of 492.00
    3    JFK-HND  JL       J        6772   738.00  agreement JL-BUSINESS
         Total                            1230.00

    Carrier   Share           Rate  Currency    Converted   Rounding  Payable
    LH        51.79              1  EUR         51.790000   0.000000    51.79
    BA       440.21  0.7865/0.9237  GBP        374.824256  -0.004256   374.82
    JL       738.00  151.37/0.9237  JPY       120938.6814    +0.3186   120939

| Exit code | Meaning |
|-|-|
| 0 | Every ticket was settled. |
| 1 | Some were refused, as when a route has no weight. The report names them, and settles the rest. |
| 2 | A file or the command line is wrong. Nothing is settled, and the message says where. |
| 3 | The report couldn't be written in full. |
| 141 | Its reader stopped early, as `head` does. |

## Who owes whom

The airline that issued a ticket holds its fare, and owes the other carriers their shares. `--clear`
names the currency in which they pay one another, and the itineraries then need an `issuer` column.

    tmp/main example/issued.csv --tables example/tables --clear USD

That prints [example/cleared.txt](example/cleared.txt). Each ticket ends with its bills, one for each
other carrier that flew: its shares, converted once to the clearing currency. Three tables follow the
Settlement. They add up the tickets' figures, and nothing is rounded again.

| Table | What it has |
|-|-|
| Bills | What each issuer owes each carrier. |
| Transfers | For each pair of carriers that isn't even, the difference, paid by the one that owes more. |
| Balances | What each carrier is owed, what it owes and the net. |

A ticket is refused if its issuer isn't in carriers.csv, or if a bill doesn't fit in 63 bits. It's then
left out of the Settlement too.

With `--ledger` as well, CSV is printed in place of the whole report, with the same exit codes and
messages. A settled ticket has a row for each carrier that flew, and the issuer's own has no bill. A
refused ticket has one row, with the reason. There are no totals.

    ticket,issuer,carrier,fare_currency,share,currency,rounding,payable,bill_currency,bill_rounding,bill,refused
    220-1001,LH,LH,USD,73.04,EUR,+0.002952,67.47,,,,
    220-1001,LH,BA,USD,508.58,GBP,+0.001830,400.00,USD,0.000000,508.58,

Ids are written just as they were read. In a spreadsheet, import the `ticket` column as text, or it may
drop an id's leading zeros, or run one that begins with `=` as a formula.

## Each airline's file

Name one or more itineraries files, just as the airlines sent them:

    tmp/main ba.csv lh.csv jl.csv --tables tables --clear USD

Each has its own headings, in any order, and may have other columns. With `--clear`, each needs `issuer`,
since a file may hold anyone's tickets and its name means nothing. Tickets come in the order that the
files are named, and then of their rows. There's one Settlement, statement or ledger for the whole run,
which doesn't mention the files.

A file that can't be read or is malformed stops the run. The message names the first such file as it was
typed, and counts lines within it. A ticket that an earlier file had stops the run too, at the later one.
When more than one file is named, a refused ticket's message on standard error gives its file:

    prorate: lh.csv: ticket 220-2 is refused: QF isn't in carriers.csv

## The files

They're all CSV with a row of headings, and the folder needs all five tables, even one that has only
its headings. A table can't be a link that leads out of the folder. Codes are in capitals.

| File | Columns | |
|-|-|-|
| the itineraries | `ticket,fare,currency,legs` | Legs look like `FRA-LHR LH; LHR-JFK BA J`: a route, a carrier and perhaps a class. `--clear` needs `issuer` too, a carrier's code, which is otherwise ignored. |
| weights.csv | `from,to,weight` | A whole number from 1 up, such as miles. It holds both ways, unless the way back is listed too. |
| agreements.csv | `id,carrier,from,to,class,percent,amount,currency` | Give a percent of the whole fare, or an amount and its currency. |
| minimums.csv | the same | A leg that no row covers has a minimum of zero. |
| carriers.csv | `carrier,currency` | The currency that the carrier is paid in. |
| currencies.csv | `currency,decimals,rate` | How much of it one unit of a base currency buys. Any base will do. |

Lines end in LF or CR LF. A file whose lines end in some other way would be all headings, so it's malformed
if its headings hold U+2028, U+2029 or any control character but a tab, CR or LF.

A quoted cell may have several lines. But stray quotes, such as ditto marks (`"`), can make one row of
several, so there are two limits, and a file that's past either is malformed:

- Below the headings, a row that runs over several lines has to hold fewer commas than two rows would,
  counting those inside its cells. With eight columns, that's at most 13. The message gives its first line.
- A heading that has a line break has to hold fewer commas than a row of just the needed columns would. In
  the itineraries that's at most two, or three with `--clear`.

Quotes that stay within those limits aren't noticed. So a row can still be lost if they join it to the
headings, or to a line that has too few cells to be a row.

A file that's cut short may go unnoticed, since its last line needs no ending: a fare of 1800 that's cut to
180 is settled as 180. Other columns, such as `status` or `class`, have no effect on a ticket. One that's
marked `VOID` is paid, and a class only counts if it's in the legs.

An agreement or a minimum covers the legs that match its `carrier`, `from`, `to` and `class`, where a
blank matches anything. The most specific is the one that fills in the most of those four. Among as
many, they count in that order. [NOTES.md](NOTES.md) has the finer rules.

A term's carrier has to be in carriers.csv, and its airports in either column of weights.csv, or the
run stops, even if no ticket would use it. There needn't be a weight between its two airports. There's
no list of classes, so a mistyped class can't be noticed: the term just misses the legs it was meant for.

A ticket that's listed twice, in one file or in two, stops the run, whatever spaces, dashes or capitals
from A to Z its id is typed with, so `ab-1`, `AB-1` and `AB1` are one ticket. Zeros at its start are
ignored too, since a spreadsheet drops them: `001-2412345678` is `12412345678`, but `T01` isn't `T1`. An id
that ends in `E+` or `e+` and digits, as `1.25241E+12` does, has lost its number, and stops the run.

Other marks, such as `/`, still count, so `125/241` and `125-241` are both paid. A ticket that's in two
separate runs isn't noticed, and nor is a repeat that's typed with a look-alike letter from another
alphabet.

## What's proved

No agreement or minimum is accepted with an airport that isn't among the weights that were read.

Each itineraries file that's named is read once, in order, and the report is of just the tickets that
were read from them, in that order. That every row of a file is read is only tested.

The other proofs start from the tickets and tables as they've been read, and stop at the figures that
are handed to the report's wording. They hold for every ticket and every set of tables.

**A ticket's terms**
- The fare that's divided is the ticket's own, and each leg has its route's weight.
- Each leg has its most specific minimum and, if there are several legs, its most specific agreement,
  with ties broken as above. A percentage is rounded down. An amount in another currency is rounded up
  to a whole unit if it's a minimum, and to the nearest unit if it's an agreement. The rules below are
  about those rounded figures, so an agreement for JPY 2200 on a fare in dollars may pay JPY 2199.
- A ticket isn't refused if the tables have its currency, carriers and routes, and its fare is a whole
  number of units that covers its minimums. With `--clear`, its issuer has to be known too. This isn't
  proved for amounts over 63 bits: its terms added up, or its whole fare in a carrier's currency or the
  clearing currency.
- Working a ticket out always ends.

**Its shares**
- The shares add up to the fare, and no leg gets less than its minimum. If that minimum is an amount,
  the share, converted exactly, is worth at least what it states.
- An agreement that isn't set aside is paid in full. Its leg gets more only to reach its own minimum,
  or if every leg has a standing agreement and some of the fare is left.
- One that's set aside names another leg that would fall below its minimum if the agreement were
  honored beside those that stand. If every leg would then have an agreement, that minimum is the
  other leg's agreed amount.
- An agreement is only set aside if it would lower what weight pays the other legs, or leave too little
  for their minimums. Its leg then never gets more than the agreement granted.
- The leg that's named may be short even without the agreement, and is then raised to its minimum. But
  if the agreement would take some other leg from its minimum or above to more than a unit below, a leg
  that it makes short is named instead. That isn't proved if the agreement gains its own leg a unit or
  less, or leaves too little to pay all the minimums.
- No agreements stay set aside that could stand together, beside the others, without overdrawing the
  fare or leaving a leg short. A leg counts as short here if weight gives it less than its minimum before
  rounding, even where an odd unit would make that up.
- An agreement always stands if it grants no more than its leg's *plain share*, which is what the leg
  would get if the ticket had its minimums but no agreements.
- Suppose that dividing what the standing agreements leave by weight, before any leg is raised, puts a
  leg more than a unit below its minimum. Then each of those agreements grants no more than its leg's
  plain share, or else no more than its leg's weight is worth in that division.
- What the agreements and the raised minimums leave is divided by weight, to within one unit. A leg is
  only fixed at its minimum if weight would give it less.

**What's paid**
- Each carrier that flew a leg, and no other, is paid once: the sum of its own legs' shares, converted
  to the nearest unit of its currency. No other carrier's share or rate goes into that conversion.
- On each ticket, Converted is right to its last decimal. Rounding is what it takes to make the Payable,
  and is at most half a unit. A run's totals add those up, so their Rounding may be larger.
- No two tickets in a run have exactly the same id, even if they're from different files. Each is worked
  out once, with the tables that were read, and is put into words once, with its working or as refused,
  unless the output fails.
- Each carrier's totals add up its payments and rounding on just the tickets that weren't refused. A
  run that reads its files exits with 0 only if no ticket was refused and the report was written.

**Who owes whom**
- All of the above holds with or without `--clear`. A ticket's shares and Payables are fixed by the
  ticket and the tables, whatever its issuer and the clearing currency are.
- A cleared ticket is only settled if its issuer is known. Each carrier that flew, except the issuer,
  then has one bill, and no other has any. It's the sum of that carrier's own legs' shares, converted
  straight from the fare's currency to the nearest unit, with a half going up.
- For each issuer and carrier, Bills counts and adds up the bills, their rounding and their Payables, on
  just the tickets that weren't refused.
- Of each two carriers, the one that owes more makes one transfer, of the difference. There are no other
  transfers, and making them leaves each carrier with exactly what it's owed less what it owes.
- Each carrier in Bills has a balance, which adds up the bills on each side. The balances add up to
  exactly zero.

## What's only tested

- That once the short legs have been raised, no agreement stands that holds another leg at its
  minimum, to within a unit for each leg.
- Which of several agreements gives way, which group is put back first, and who gets an odd unit, against
  a plain model.
- Reading the files: that every row becomes a ticket or stops the run, that each file fills the right
  table, that a term with known airports is accepted, and that a repeated id is noticed if it only
  looks the same or, for a ticket, differs in its dashes, capitals and leading zeros.
- That stray quotes and unusual line endings lose no row, within the limits above, that spaces around cells
  are ignored, and that an id which has lost its number is refused.
- That a ticket is read the same whichever file it's in, and wherever that file is named, so that several
  files give what they would if they were pasted into one. Also that a message names the right file and
  line.
- Turning the figures into text and printing it. That includes the id of the minimum that a set-aside
  agreement names, the Basis column, the currency of a total and the reason for a refusal. It also includes
  the order of rows, that the statement has no spare row of zeros, and its Net column and Total row.
- That the ledger's rows add up to the report's Settlement and Bills. It's proved that both are made
  from the same working, but not how the rows are written from it.
- That no sum overflows. The proofs are about calls that return, and overflow is checked at run time,
  where it would stop the run with exit code 101. A ticket that's too large is refused first, and a
  test tries every kind of number at the ends of its range.

test/audit.py runs the built program on 10,000 random tickets, and checks the printed terms, shares,
set-aside agreements, settlements and totals with exact fractions. It then clears them in two
currencies, and checks the bills, the statement and the ledger. Last, it deals them into 2,000 files, and
checks that each ticket and the totals come out the same. A million such tickets took about 20 seconds
and 900 MB, or 26 seconds with `--clear` and 11 as a ledger. Splitting a million among 20,000 files cost
no more. Time grows about as the cube of a ticket's length: one of 500 legs took 0.2 seconds, and one of
5,000 took 20.
