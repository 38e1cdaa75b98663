# prorate

A passenger pays one fare for a trip that several airlines fly. This command divides that fare among the
airlines, shows its working, and says what each is paid in its own currency. It's for revenue staff, and
it can also say who owes whom and write a ledger for the accounts.

- A **leg** is one flight of the trip, such as Frankfurt to London on Lufthansa. The airline that flies
  it is its **carrier**, and its part of the fare is its **share**.
- A **weight** is a number for each route, such as its length in miles. Unless something else applies,
  the legs share the fare in proportion to their weights.
- An **agreement** grants a leg a fixed amount, or a percentage of the fare, in place of that.
- A **minimum** is the least that a leg may get. Agreements and minimums are both called **terms**.
- A **unit** is the smallest amount of a currency, such as a cent.

Each leg gets its agreement, if it has one, and the rest of the fare goes by weight. If an agreement
would push another leg below its minimum, it's **set aside**, and its own leg goes by weight too. A leg
that's still below its minimum is raised to it. A ticket's only leg takes the whole fare.

## Dividing a fare

Run this from the top of the project. It builds the command, writes a file with one ticket, and divides
that by the weights, terms and exchange rates in [example/tables](example/tables).

```sh
stet build
cat > tmp/tickets.csv <<EOF
ticket,fare,currency,legs
220-1002,1230.00,EUR,FRA-LHR LH J; LHR-JFK BA J; JFK-HND JL J
EOF
tmp/main tmp/tickets.csv --tables example/tables
```

The ticket has three legs, each with a route, a carrier and a booking class. The last command prints:

```text
Ticket 220-1002: EUR 1230.00

  Leg  Term                   Stated         EUR   Rounding
  1    minimum LH-LEG         EUR 25.00    25.00
  2    agreement BA-ATLANTIC  GBP 400.00  469.78  +0.002505
  2    minimum ANY-LEG        USD 15.00    13.86  +0.004500
  3    agreement JL-BUSINESS  60%         738.00
  3    minimum ANY-LEG        USD 15.00    13.86  +0.004500

  Agreement BA-ATLANTIC on leg 2 is SET ASIDE:
    leg 1 (FRA-LHR LH) would get EUR 22.22, below its minimum of EUR 25.00 (LH-LEG).

  Leg  Route    Carrier  Class  Weight    Share  Basis
  1    FRA-LHR  LH       J         406    51.79  406/3857 of 492.00
  2    LHR-JFK  BA       J        3451   440.21  3451/3857 of 492.00
  3    JFK-HND  JL       J        6772   738.00  agreement JL-BUSINESS
       Total                            1230.00

  Carrier   Share           Rate  Currency    Converted   Rounding  Payable
  LH        51.79              1  EUR         51.790000   0.000000    51.79
  BA       440.21  0.7865/0.9237  GBP        374.824256  -0.004256   374.82
  JL       738.00  151.37/0.9237  JPY       120938.6814    +0.3186   120939

Settlement of 1 ticket

  Carrier  Tickets  Currency    Converted   Rounding  Payable
  BA             1  GBP        374.824256  -0.004256   374.82
  JL             1  JPY       120938.6814    +0.3186   120939
  LH             1  EUR         51.790000   0.000000    51.79
```

The first table has each leg's terms. Paying both agreements would leave Lufthansa less than its minimum,
so British Airways' is set aside. Japan Airlines gets its 60%, and the other two legs share the remaining
EUR 492.00 by weight. Each carrier's shares are then converted to its own currency, and rounded to make
its **Payable**. The Settlement adds those up for all the tickets.

[example/itineraries.csv](example/itineraries.csv) has more tickets, and
[example/report.txt](example/report.txt) is their report.

| Exit code | Meaning |
|-|-|
| 0 | Every ticket was settled. |
| 1 | Some were refused, as when a route has no weight. The report names them, and settles the rest. |
| 2 | A file or the command line is wrong. Nothing is settled, and the message says where. |
| 3 | The report couldn't be written in full. |
| 141 | Its reader stopped early, as `head` does. |

## Who owes whom

The airline that issued a ticket holds its fare, and owes the other carriers their shares. `--clear`
names the currency in which they pay one another, and the tickets then need an `issuer` column.

    tmp/main example/issued.csv --tables example/tables --clear USD

That prints [example/cleared.txt](example/cleared.txt). Each ticket ends with a **bill** for each other
carrier that flew, which is that carrier's shares, converted once to the clearing currency. The **statement**
follows the Settlement. Its three tables add up the tickets' figures, and nothing is rounded again.

| Table | What it has |
|-|-|
| Bills | What each issuer owes each carrier. |
| Transfers | For each pair of carriers that isn't even, the difference, paid by the one that owes more. |
| Balances | What each carrier is owed, what it owes and the net. |

A ticket is refused if its issuer isn't in carriers.csv, or if a bill doesn't fit in 63 bits. It's then
left out of the Settlement too.

With `--ledger` as well, CSV is printed in place of the whole report, with the same exit codes and
messages. A settled ticket has a row for each carrier that flew, and the issuer's own has no bill. A
refused ticket has one row, with the reason. There are no totals. The example's ledger begins:

    ticket,issuer,carrier,fare_currency,share,currency,rounding,payable,bill_currency,bill_rounding,bill,refused
    220-1001,LH,LH,USD,73.04,EUR,+0.002952,67.47,,,,
    220-1001,LH,BA,USD,508.58,GBP,+0.001830,400.00,USD,0.000000,508.58,

## The files

The command reads one or more files of tickets, called itineraries, and a folder of five tables. They're
all CSV with a row of headings, which may be in any order, and other columns are ignored. The folder needs
all five tables, even one that has only its headings, and a table can't be a link that leads out of it.
Codes are in capitals.

| File | Columns | |
|-|-|-|
| the itineraries | `ticket,fare,currency,legs` | Legs look like `FRA-LHR LH; LHR-JFK BA J`: a route, a carrier and perhaps a class. `--clear` needs `issuer` too, a carrier's code, which is otherwise ignored. |
| weights.csv | `from,to,weight` | A weight is a whole number from 1 up. It holds both ways, unless the way back is listed too. |
| agreements.csv | `id,carrier,from,to,class,percent,amount,currency` | Give a percent of the whole fare, or an amount and its currency. |
| minimums.csv | the same | A leg that no row covers has a minimum of zero. |
| carriers.csv | `carrier,currency` | This is the currency that the carrier is paid in. |
| currencies.csv | `currency,decimals,rate` | The rate is how much of it one dollar buys. Any other base currency will do, if every row uses it. |

A file that can't be read or is malformed stops the run. The message names the first such file as it was
typed, and counts lines within it. [NOTES.md](NOTES.md) has the finer rules.

### Which terms a leg has

A term covers the legs that match its `carrier`, `from`, `to` and `class`, where a blank matches anything.
Of those that cover it, a leg has the most specific agreement and the most specific minimum, which needn't
be the highest. The most specific is the one that fills in the most of those four columns. Among as many,
they count in that order.

A percentage is rounded down to a whole unit. An amount in another currency than the fare's is rounded up
if it's a minimum, and to the nearest unit if it's an agreement.

A term's carrier has to be in carriers.csv, and its airports in either column of weights.csv, or the
run stops, even if no ticket would use it. There needn't be a weight between its two airports.

### Each airline's file

Name the files just as the airlines sent them, as in `tmp/main ba.csv lh.csv --tables tables`. Each has its
own headings. With `--clear`, each needs `issuer`, since a file may hold anyone's tickets and its name
means nothing. Tickets come in the order that the files are named, and then of their rows. There's one
Settlement, statement or ledger for the whole run, which doesn't mention the files. When more than one
file is named, a refused ticket's message on standard error gives its file:

    prorate: lh.csv: ticket 220-2 is refused: QF isn't in carriers.csv

A ticket that's listed twice, in one file or in two, stops the run at the later one. Spaces, dashes and
capitals from A to Z are ignored in its id, so `ab-1`, `AB-1` and `AB1` are one ticket. Zeros at its start
are ignored too, since a spreadsheet drops them: `001-2412345678` is `12412345678`, but `T01` isn't `T1`.
An id that ends in `E+` or `e+` and digits, as `1.25241E+12` does, has lost its number, and stops the run.

### Lines and quotes

Lines end in LF or CR LF. A file whose lines end in some other way would be all headings, so it's malformed
if its headings hold U+2028, U+2029 or any control character but a tab, CR or LF.

A quoted cell may have several lines. But stray quotes, such as ditto marks (`"`), can make one row of
several, so there are two limits, and a file that's past either is malformed:

- Below the headings, a row that runs over several lines has to hold fewer commas than two rows would,
  counting those inside its cells. With eight columns, that's at most 13. The message gives its first line.
- A heading that has a line break has to hold fewer commas than a row of just the needed columns would. In
  the itineraries that's at most two, or three with `--clear`.

## Warnings

The command doesn't point out any of these.

- **Stray quotes can still lose a row,** if they stay within the limits above and join it to the headings,
  or to a line that has too few cells to be a row. `T1,"` and then `T2,",900,USD,FRA-LHR LH` read just like
  a note of two lines, so T1 is settled with T2's fare.
- **A file that's cut short may go unnoticed,** since its last line needs no ending. A fare of 1800 that's
  cut to 180 is settled as 180.
- **Other columns have no effect.** A ticket that's marked `VOID` in a `status` column is paid, and a class
  only counts if it's in the legs.
- **A mistyped class can't be noticed,** since there's no list of classes. The term just misses the legs
  that it was meant for.
- **Some repeats are paid twice.** Marks such as `/` count in an id, so `125/241` and `125-241` are both
  paid. So is a ticket that's in two separate runs, or is typed again with a look-alike letter from another
  alphabet.
- **An agreement may pay a little less than it states,** since it's rounded in the fare's currency. One for
  JPY 2200 on a fare in dollars may pay JPY 2199.
- **The ledger has ids just as they were read.** In a spreadsheet, import the `ticket` column as text, or it
  may drop an id's leading zeros, or run one that begins with `=` as a formula.

## What's proved

`stet prove` checks these promises for every ticket and every set of tables. They start from the tickets
and tables as they've been read, and stop at the figures that are handed over to be printed. A term's
amount here is its rounded one.

1. **The shares add up to the fare,** to the last unit.
2. **No leg gets less than its minimum.**
3. **Each leg is paid its most specific agreement in full,** unless that's set aside or the ticket has only
   one leg.
4. **An agreement that's set aside names another leg's minimum that it would break.**
5. **The rest of the fare is divided by weight,** to within one unit for each leg.
6. **Each carrier is paid once, for its own legs,** to the nearest unit of its currency. No other carrier's
   share or rate goes into that conversion.
7. **Each ticket is worked out once, and the totals add up just those that were settled.**
8. **With `--clear`, the issuer owes each other carrier that flew once, and the balances add up to zero.**
   Clearing changes no share or Payable.

### The finer points

These are proved too, and say where the promises stop.

**Shares.** The fare that's divided is the ticket's own, each leg has its route's weight, and its terms are
chosen and rounded as described above. If its minimum is an amount, its share, converted exactly, is worth
at least what that states. A leg is only held at its minimum if weight would give it less. A leg gets more
than its agreement only to reach its own minimum, or if every leg has a standing agreement and some of the
fare is left.

**Setting aside.** A leg is *short* if weight gives it less than its minimum. Its *plain share* is what it
would get if the ticket had its minimums but no agreements.

- An agreement always stands if it grants no more than its leg's plain share.
- One is only set aside if it would lower what weight pays the other legs, or leave too little for their
  minimums. Its leg then never gets more than it granted.
- No agreements stay set aside that could stand together, beside the others, without overdrawing the fare
  or leaving a leg short. That's judged before rounding, even where an odd unit would make up the shortfall.
- If the standing agreements leave a leg short by more than a unit, before any leg is raised, then none of
  them grants more than both its leg's plain share and what its leg's weight is worth in that division.
- The minimum that's named would be broken beside the agreements that stand. If every leg would then have
  an agreement, it's the other leg's agreed amount.
- The leg that's named may be short even without the agreement. But if the agreement would take some other
  leg from its minimum or above to more than a unit below, a leg that it makes short is named instead. That
  isn't proved if the agreement gains its own leg a unit or less, or leaves too little for all the minimums.

**Payments.** Only carriers that flew are paid or owed anything. On each ticket, Converted is right to its last
decimal, and Rounding is what it takes to make the Payable, which is at most half a unit. The totals add
those up without rounding again, so their Rounding may be larger.

**Clearing.** A ticket is only settled if its issuer is known. A bill is converted straight from the fare's
currency to the nearest unit, with a half going up. Bills counts and adds up the bills of the settled
tickets, their rounding and their Payables, and each carrier's balance adds up its bills on each side. Of
each two carriers, only the one that owes more makes a transfer, of the difference. Making the transfers
leaves each carrier with exactly its balance.

**Refusals.** Working a ticket out always ends. It isn't refused if the tables have its currency, carriers,
routes and any issuer that's needed, and its fare is a whole number of units that covers its minimums. That
isn't proved if its terms added up, or its whole fare in a carrier's currency or the clearing currency, need
more than 63 bits.

**The run.** Each itineraries file is read once, in order, and the run has just the tickets that were read
from them. No two of those have exactly the same id, and no term is accepted with an airport that isn't
among the weights. Each ticket is put into words once, with its working or as refused, unless the output
fails. A run that reads its files exits with 0 only if no ticket was refused and the output was written.

## What's only tested

- **Reading the files is only tested.** The tests check that every row becomes a ticket or stops the run,
  that stray quotes and unusual line endings lose no row within the limits above, and that spaces around
  cells are ignored. They check that each file fills the right table, that a good term is accepted, and
  that a message names the right file and line. They also check that several files give what they would if
  they were pasted into one.
- **Noticing a repeat that's typed differently is only tested,** and so is stopping at an id that has lost
  its number.
- **Printing is only tested.** That includes the id of the minimum that a set-aside agreement names, the
  Basis column, the currency of a total and the reason for a refusal. It also includes the order of rows,
  that the statement has no spare row of zeros, and its Net column and Total row.
- **That the ledger adds up to the report's Settlement and Bills is only tested.** It's proved that both are
  made from the same working, but not how the rows are written from it.
- **The choices among agreements are only tested,** against a plain model: which of several gives way, which
  are put back first, and who gets an odd unit. A test also checks that once the short legs have been raised,
  no agreement stands that holds another leg at its minimum, to within a unit for each leg.
- **That no sum overflows is only tested.** The proofs are about calls that return, and an overflow would
  stop the run with exit code 101. A ticket that's too large is refused first, and a test tries every kind
  of number at the ends of its range.

`stet test --scripts` runs all the tests. One of them, test/audit.py, runs the built program on 10,000
random tickets, and checks the report, the statement and the ledger with exact fractions. It then deals the
tickets into 2,000 files, and checks that they come out the same.

## How long it takes

These are examples from one machine, and not limits. A million tickets of up to six legs took about 22
seconds and 950 MB, or 25 seconds with `--clear` and 10 as a ledger. Very long tickets are slow, by an amount
that depends on their terms. One of 500 legs took less than a second, and one of 5,000 took 20. Others of
about 500 legs, with hundreds of agreements, have taken several seconds.
