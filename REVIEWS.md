# Reviews

## 2027-01-07, at 30b4f20

One serious bug, and two small ones. Every input below was run through the built program, with
`--tables example/tables` unless it says otherwise.

### Bugs, worst first

**1. Ditto marks in three columns lose a ticket, and settle its fare under another ticket's id.**
Run this with `--clear USD --ledger`:

    ticket,agent,office,sold,issuer,fare,currency,legs
    220-1,Meier,FRA,5 Jan,LH,900.00,USD,FRA-LHR LH; LHR-JFK BA
    220-2,",",",LH,1800.00,USD,LHR-JFK BA; JFK-HND JL
    220-3,",",",LH,700.00,USD,FRA-LHR LH; LHR-JFK AA

- Right: stop with exit code 2 at line 3, as it does with a ditto mark in just one column, or else
  settle all three tickets. Rule 7 of NOTES.md says that no ticket is left out without a word.
- Seen: exit code 0, no message, and two tickets. 220-3 isn't mentioned, and 220-2 has its USD 700.00 and
  its legs. Nobody is paid from the USD 1800.00, so BA loses USD 508.58 and JL loses USD 1291.42.

The report does the same, with or without `--clear`, and with one file or several. With ditto marks in
three or five columns on two, four or six rows running, half of those rows were lost each time.

A table loses a row in the same way. Use this agreements.csv for `T1,900,USD,FRA-LHR LH; LHR-JFK BA`. The
run exits with 0, and BA is paid GBP 212.36 in place of 400.00.

    id,carrier,from,to,class,percent,amount,currency,by,on,ref
    JL-BUSINESS,JL,,,J,60,,,Ann,5 Jan,x
    BA-ALL,BA,,,,30,,,",","
    BA-ATLANTIC,BA,LHR,JFK,,,400,GBP,",","

**2. A good file is refused if a heading of its own has a line break and three commas.**

    ticket,fare,currency,legs,a,b,c,d,e,"Name
    (last, first, middle, title)"
    T,900,USD,FRA-LHR LH,,,,,,x

- Right: settle T. Other columns are ignored, and NOTES.md only refuses a cell with enough commas for a
  row, which here is nine. The same cell is accepted below the headings.
- Seen: exit code 2, with `line 1: a quoted cell seems to take in the next row`.

**3. A missing column is always put at line 1.** The file is two empty lines and then
`ticket,fare,currency`.

- Right: line 3, where the headings are, as it says for a heading that's repeated.
- Seen: exit code 2, with `line 1: there's no column named legs`.

### For the owner to decide

These aren't counted as bugs, and most are deliberate, but each could hurt. The first five exit with 0.

- **Should a file that may be cut short be noticed?** A last line needs no line ending. So one that's cut
  after the first leg of `T2,900,USD,FRA-LHR LH; LHR-JFK BA` gives LH the whole fare. If the fare is the
  last column, 1800 that's cut to 180 is settled as 180.
- **Is a ticket the same without its leading zeros?** `001-2412345678` and `12412345678`, as a spreadsheet
  may save it, are both paid. So are `1252412345678` and `1.25241E+12`, and `125-241` and `125/241`. That's
  likelier now that each airline writes its own file.
- **Should the ledger guard against formulas?** The id `=1+1` is written as it is. README.md warns of it,
  but the ids now come straight from other companies' files.
- **Should a class that no term names be pointed out?** On `FRA-LHR LH; LHR-JFK BA; JFK-HND JL J` for
  USD 900, JL is paid JPY 81740. With the `J` mistyped or left out, it's paid JPY 86797.
- **May an agreement pay less than it states?** One for JPY 2200 on a fare in dollars pays JL JPY 2199.
- **Should more of what airlines send be accepted?** Each of these stops the whole run, though it's in a
  column that's ignored: two headings named `note`; a two-line address with as many commas as a row; and
  `Müller` saved as Windows-1252, for which the message gives no line.
- **Should a repeat name both files?** The message has only the later one, so staff have to search for
  the other copy.

### What else was tried, with nothing found

- The 7 cases of the ticket and the 16 earlier ones, for their output and exit codes.
- 61,096 random tickets in 3,000 files with shuffled columns, named in both orders, with 30 carriers and
  4 currencies. Shares, refusals and their files, 23,193 set-aside agreements, Payables, bills and
  balances were checked against a separate model with exact fractions. Each run took under a second.
- Files that are empty, missing, named twice, oddly named, linked, or read from a slow pipe, and an
  output that's full or closed.
- Byte-order marks, line endings, cells of several lines, a second row of headings, other stray quotes,
  and numbers that are oddly written or at their limits, in the itineraries and the tables.

## 2027-01-07, a second look, at 82ad69f

Two more bugs, one rare and one small. The code hasn't changed since the review above, so its three are
still open, and its first is still the worst. The inputs were run in the same way.

### Bugs, worst first

**4. A short file whose lines end in U+0085 loses all its rows without a word.** That's the line ending
which `iconv -f IBM037` makes of a mainframe's. Name this file after example/itineraries.csv:

    printf 'ticket,fare,currency,legs,agent\302\205T1,900,USD,FRA-LHR LH,Meier\302\205' > nel.csv

- Right: stop with exit code 2, as it does when lines end in a bare CR, or else settle T1. Rule 7 of
  NOTES.md says that no ticket is left out without a word.
- Seen: exit code 0, no message, and just the example's three tickets. Nobody is paid for T1.

U+2028 does the same. So does a table: with just BA-ATLANTIC in such an agreements.csv, and a last column
named `note`, `T,900,USD,FRA-LHR LH; LHR-JFK BA` pays BA GBP 633.34 in place of 400.00.

It's rare, since the last column has to be an ignored one and the rows can't have a cell in common. A file
with two tickets in USD was stopped, though with `line 1: two columns have the same name`.

**5. A space beside a quoted cell stops the run.**

    ticket,fare,currency,legs
    T, 900, USD, "FRA-LHR LH; LHR-JFK BA"

- Right: settle T. NOTES.md says that spaces around cells are ignored, and the row is settled without its
  quotes, or without its spaces.
- Seen: exit code 2, with `line 2: an unquoted cell contains a quote`. A space after the closing quote
  stops it too. So do headings that end in `legs, , `, though `legs,,` is accepted.

### For the owner to decide

These aren't counted as bugs, but each could hurt, and each exits with 0.

- **May two agreements be set aside for each other's legs, when both could be paid?** Take
  `T,1000,USD,FRA-LHR LH; LHR-JFK BA; JFK-BOS AA`, with minimums of USD 110 for LH and 50 for AA, and
  agreements of USD 130 for LH and 80 for AA. Both stand, and the shares are 130, 790 and 80. Now add an
  agreement of 85% for BA. All three are set aside, and the shares are 110, 840 and 50. LH's names AA's
  minimum and AA's names LH's, though neither is broken if both stand. So BA takes USD 50 from them by an
  agreement that's itself set aside. That follows the order in NOTES.md, which puts agreements back one
  at a time. Two agreements named each other like this, when both could be paid, on 154 of the 120,000
  close calls below.
- **Should an ignored column that bears on the money be pointed out?** A ticket with `VOID` in a column
  named `status` is paid. With `J` in a column named `class`, and not in the legs, JL-BUSINESS is missed.
  A flight number, as in `LHR-JFK BA 117`, is taken for a class.
- **Should a number that may have been meant another way be refused?** With no minimums, a fare of
  `1.800`, as a German airline may write 1,800, is settled as USD 1.80, and `150.000` as JPY 150. The
  example's minimums do get the second refused. A percent of `0.3`, as a spreadsheet may save 30%, is 0.3%.
- **Should the tables all come from one moment?** I moved a link from January's folder to February's while
  a long weights.csv was being read. The run took January's rates and February's agreements, so
  BA-ATLANTIC came to USD 381.44, where January gives 508.58 and February 600.00. With small tables
  there's very little time for that to happen.
- **Should a table that's cut short be noticed?** This adds to the first question of the review above.
  With `JPY,0,151.37` cut to `JPY,0,15`, the example pays JL a tenth of its due.
- **Should a repeated option be refused?** Of two `--tables` or two `--clear`, the last is used.

### What else was tried, with nothing found

- 120,000 close calls of 2 to 16 legs, with 74,076 set-aside agreements. Their shares, the Basis column,
  the minimum that's named and its id, and rules 3 and 4 were checked with exact fractions, odd units apart.
- Codes such as `NAN`, `NULL` and `00`, currencies with 0, 3 and 4 decimals, rates that end in zeros, ids
  that look like comments, and ids with commas or quotes in the ledger.
- The command line, odd names and links for the tables' folder, 3,000 files with 64 descriptors allowed,
  and the report and the ledger piped back in.
- 100,000 refusals with standard error slow, full, closed or sent to the same file as the ledger, and a
  report that reaches the limit on a file's size.
- A million weights, 300,000 agreements and 1,000 carriers, clearing 200,000 tickets, which took 6.5
  seconds. Files of 16,384 columns or a million blank rows, and tickets of 1,000 legs, took under a second.
