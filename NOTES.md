# Notes

## Open questions about the spec
- Should a row that's cut short be noticed if a stray quote joins it to the next? `T1,"` and then
  `T2,",900,USD,FRA-LHR LH` hold too few commas for two rows, and read just like a note of two lines, which
  has to be accepted. So T1 is settled with T2's fare. Rule 13 holds where the rows that are joined are
  complete.

## Rules that must always hold
1. The legs' shares add up to the fare, in its smallest currency unit.
2. No leg gets less than its minimum. Its share, converted exactly, is never worth less than the
   amount that its minimum states.
3. Where a fare has several legs, each gets its most specific agreement, unless that agreement is
   shown as set aside. None stands that takes another leg below its minimum, odd units apart.
4. Every agreement that is set aside names another leg's minimum that it really would have broken.
   Setting it aside never pays its leg more than it granted.
5. What the agreements and minimums leave is divided by weight, to within one unit.
6. A carrier's settlement depends on its own legs' shares alone. Currency rounding is shown
   separately. It's at most half a unit, except on a minimum, where it may add as much as a unit.
7. No ticket is paid twice in a run, whichever files list it and however its id's dashes and capitals
   are typed, with or without its leading zeros, and none is left out without a word.
8. No agreement or minimum is accepted with an airport that weights.csv doesn't have.
9. In clearing, each carrier that flew on a settled ticket, except its issuer, is owed exactly once,
   from its own shares alone. Clearing never changes a share or a Payable.
10. The balances add up to exactly zero, and making the transfers leaves each carrier with exactly its
    balance.
11. The ledger's rows add up to the report's Settlement and Bills exactly.
12. A ticket's shares, Payables and bills don't depend on which file it's in, or on the order of the
    files.
13. Stray quotes below the headings never lose a complete row unnoticed.
14. No agreements stay set aside that could stand together, beside the others, with no leg short, odd
    units apart.

## Other rules
- A ticket's only leg takes the whole fare, and no agreement is looked up for it.
- A leg's minimum is the most specific that covers it, as with agreements, and not the highest.
- A leg that weight leaves below its minimum is raised to it, and the other legs that go by weight pay
  for that.
- A ticket whose fare is below its minimums is refused, even with one carrier or one leg.
- An agreement that grants less than its own leg's minimum stands, and is raised to the minimum.
- An agreement is set aside for a leg that's short anyway only if it makes things worse: it grants more
  than weight would give its leg beside the agreements that stand, before any leg is raised, or it
  leaves too little to pay the minimums. Otherwise it stands, and the short leg is raised.
- Of several agreements, the one that's set aside grants the most beyond what its leg would get with no
  agreements at all, and so on until no leg is short. In a tie, it's the later leg's. One that grants
  no more than that, its leg's *plain share*, always stands. Then each that's harmless beside those
  that stand is put back, earliest first, beginning with those that grant less than their legs would
  be paid without them.
- After that, each agreement that's still set aside is tried beside those that stand, earliest first and
  before any leg is raised. If every leg that's then short has a set-aside agreement, those are added
  too, and so on. If that ends with no leg short and the fare not overdrawn, they all stand, and putting
  back starts again. Minimums are named beside the agreements that finally stand.
- A leg whose agreement is set aside goes by weight, and doesn't fall back on a less specific one.
- If every leg has an agreement, what they leave is divided by weight among all the legs. If they
  overdraw the fare, another leg's agreed amount counts as its minimum, and is the one that's named.
- Odd units go to the legs with the largest remainders, and in a tie to the earlier leg.
- Converting a term to the fare's currency is part of fixing that term, and its rounding is shown
  beside it. So its rate and that rounding do affect what's left for the other legs. The spec's rule
  that rounding never alters another carrier's share is about settlement.
- A minimum in another currency is rounded up to a whole unit of the fare's, unless it converts exactly.
  That figure is the leg's minimum everywhere: in raising a leg, setting an agreement aside and refusing
  a ticket. An agreement is converted to the nearest unit, so it may pay a little less than it states.
- A percentage is rounded down, even in a minimum, so that percentages that add up to 100 never
  overdraw the fare.
- An agreement or a minimum is for each leg that it covers, and only in the direction that it states.
- If an agreement would leave several legs short, one that isn't short without it is named, with what it
  would get once the legs that are short anyway have been raised. If there's none, or the minimums
  couldn't all be paid, any short leg may be. Among several, it's the one furthest below its minimum.
- A carrier's legs on a ticket are added up and converted once, with a half going up. A run's totals
  add up the tickets' payments, and aren't rounded again.
- Converted and Rounding are shown to four more decimals than the currency has. Payable is worked
  out from the rates, and not from those figures.
- A malformed row in any file stops the run. So does a ticket, id, code or route that's listed twice,
  two agreements or two minimums with the same conditions, and a table that names an unknown carrier
  or currency.
- If neither of a term's airports is in weights.csv, its `from` is the one that's named.
- Two tickets, agreements or minimums have the same id if they differ only in spaces, characters that
  can't be seen, the kind of dash, or the form of a letter or digit (Unicode's NFKD). An id with nothing
  that can be seen is malformed.
- For tickets, dashes of any kind and the case of A to Z are ignored as well, even under an accent, so
  `é1` is `É1`. An id with nothing to see but dashes is malformed. A repeat is named by the later line
  and its id as written. `A-1`, `A1` and `a1` are still three agreements, or three minimums.
- Zeros at the start of a ticket's id are ignored once those differences have been, so `0-01` is `1`. `0`
  is still an id, the same as `00`. `01` and `1` are two agreements, or two minimums.
- In asking whether a ticket's id ends in `E+` or `e+` and digits, spaces, characters that can't be seen
  and the form of a letter or digit are ignored, but dashes aren't. A term's id may end that way.
- A ticket is refused by itself if its currency, a carrier or a weight is missing, if its fare has a
  fraction of the smallest unit, or if its amounts don't fit in 63 bits.
- A fare may be zero but not negative, so there are no refunds.
- Amounts and percentages have at most four decimals, and rates at most ten. A row with more, or with
  an amount that's much over 922 trillion, is malformed.
- Headings may be in any order or case. Other columns, empty lines, rows of blank cells below the
  headings and spaces around cells are ignored. A row with too few or too many cells is malformed, and
  so is a heading that's repeated, even one that's ignored, unless it's empty or just spaces.
- Spaces and tabs before an opening quote and after a closing one are ignored, in headings too.
- In README.md's limit on a row of several lines, a lone CR, U+000B, U+000C, U+001E, U+0085, U+2028 and
  U+2029 end a line too. In its limit on a heading, only LF does.

With several itineraries files:
- A ticket that's in two files stops the run, as one that's twice in a file does, even if the rows
  agree or one would be refused. It's the later file that's wrong, so the message has that file and its
  line. Naming a file twice repeats its tickets.
- The tables and the clearing currency are checked first, and then each file in full, in the order that
  they're named.
- A refused ticket's message gives its file whenever more than one is named, even if the others have
  only their headings. The message doesn't give its line.

With `--clear`:
- A bill is converted once, from the fare's currency and not from the Payable, with a half going up.
  One for zero is still a bill, and counts as a ticket in Bills. The statement rounds nothing again.
- A ticket's bills, and its rows in the ledger, are in the order that its carriers first fly. The
  statement's rows are sorted by their first code and then their second.
- A pair that's even has no transfer. With no transfers, the report says `No transfers`, and with no
  bills it says `No bills` in place of the whole statement.
- An unknown clearing currency stops the run, even with no tickets, and so does a missing `issuer`
  column or an issuer that's blank or isn't a code. A repeated ticket does too, whoever issued each.
- A ticket is refused by itself if its issuer isn't in carriers.csv, or else if a bill doesn't fit in
  63 bits. Any other reason comes first. It then counts in no total, Settlement included. The issuer's
  own share is never billed, so it needn't fit in the clearing currency.
- The ledger has no working, so only the report shows an agreement that's set aside.
