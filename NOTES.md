# Notes

README.md explains the words that are used here. A rule that it or SPEC.md gives is only repeated if it
must always hold.

## Rules that must always hold
1. The legs' shares add up to the fare, in its smallest currency unit.
2. No leg gets less than its minimum. Its share, converted exactly, is never worth less than the
   amount that its minimum states.
3. Where a fare has several legs, each gets its most specific agreement, unless that agreement is
   shown as set aside. None stands that takes another leg below its minimum, and none stay set aside
   that could stand together, beside the others, with no leg short. Both allow for odd units.
4. Every agreement that is set aside names another leg's minimum that it really would have broken.
   Setting it aside never pays its leg more than it granted.
5. What the agreements and minimums leave is divided by weight, to within one unit.
6. A carrier's settlement depends on its own legs' shares alone. Currency rounding is shown
   separately. It's at most half a unit, except on a minimum, where it may add as much as a unit.
7. No ticket is paid twice in a run, whichever files list it and however its id's dashes, capitals and
   leading zeros are typed. No ticket is left out without a word, and nor is any complete row that stray
   quotes below the headings join to another.
8. No agreement or minimum is accepted with an airport that weights.csv doesn't have.
9. In clearing, each carrier that flew on a settled ticket, except its issuer, is owed exactly once,
   from its own shares alone. Clearing never changes a share or a Payable.
10. The balances add up to exactly zero, and making the transfers leaves each carrier with exactly its
    balance.
11. The ledger's rows add up to the report's Settlement and Bills exactly.
12. A ticket's shares, Payables and bills don't depend on which file it's in, or on the order of the
    files.

## Other rules

### Dividing a fare
- An agreement or a minimum is for each leg that it covers, and only in the direction that it states.
- A leg that weight leaves below its minimum is raised to it, and the other legs that go by weight pay
  for that.
- An agreement that grants less than its own leg's minimum stands, and is raised to the minimum.
- If every leg has an agreement, what they leave is divided by weight among all the legs.
- Odd units go to the legs with the largest remainders, and in a tie to the earlier leg.
- Converting a term to the fare's currency is part of fixing that term, and its rounding is shown
  beside it. So its rate and that rounding do affect what's left for the other legs. The spec's rule
  that rounding never alters another carrier's share is about settlement.

### Setting agreements aside
- While some leg is short, the agreement that grants the most beyond its leg's plain share is set aside.
  In a tie, it's the later leg's.
- Then each that's harmless beside those that stand is put back, earliest first, beginning with those
  that grant less than their legs would be paid without them.
- After that, each agreement that's still set aside is tried beside those that stand, earliest first and
  before any leg is raised. If every leg that's then short has a set-aside agreement, those are added
  too, and so on. If that ends with no leg short and the fare not overdrawn, they all stand, and putting
  back starts again.
- An agreement stays set aside for a leg that's short anyway only if it makes things worse: it grants more
  than weight would give its leg beside the agreements that stand, before any leg is raised, or it
  leaves too little to pay the minimums. Otherwise it stands, and the short leg is raised.
- A leg whose agreement is set aside goes by weight, and doesn't fall back on a less specific one.
- Minimums are named beside the agreements that finally stand. If an agreement would leave several legs
  short, one that isn't short without it is named, with what it would get once the legs that are short
  anyway have been raised. If there's none, or the minimums couldn't all be paid, any short leg may be.
  Among several, it's the one furthest below its minimum. If agreements on every leg would overdraw the
  fare, another leg's agreed amount counts as its minimum, and is the one that's named.

### Refusing a ticket
- A ticket is refused by itself if its currency, a carrier or a weight is missing, if its fare has a
  fraction of the smallest unit, or if its amounts don't fit in 63 bits. So is one whose fare is below its
  rounded minimums, even with one carrier or one leg.
- With `--clear`, any of those reasons comes first, then an unknown issuer, and then a bill that's too
  large. The issuer's own share is never billed, so it needn't fit in the clearing currency.
- A refused ticket's message gives its file even if the other files have only their headings.

### Settling and clearing
- A carrier's legs on a ticket are added up and converted once, with a half going up.
- Converted and Rounding are shown to four more decimals than the currency has. Payable is worked
  out from the rates, and not from those figures.
- A bill for zero is still a bill, and counts as a ticket in Bills.
- A ticket's bills, and its rows in the ledger, are in the order that its carriers first fly. The
  statement's rows are sorted by their first code and then their second.
- With no transfers, the report says `No transfers`, and with no bills it says `No bills` in place of the
  whole statement.
- The ledger has no working, so only the report shows an agreement that's set aside.

### Reading the files
- The tables are checked first, then the clearing currency, and then each itineraries file in full. So an
  unknown clearing currency stops the run, even with no tickets.
- Headings may be in any case. Empty lines, rows of blank cells below the headings, and spaces and tabs
  around any cell or its quotes are ignored. A row with too few or too many cells is malformed, and so is a
  heading that's repeated, even one that's ignored, unless it's empty or just spaces.
- In README.md's limit on a row of several lines, a lone CR, U+000B, U+000C, U+001E, U+0085, U+2028 and
  U+2029 end a line too. In its limit on a heading, only LF does.
- A fare may be zero but not negative, so there are no refunds. With `--clear`, an issuer that's blank or
  isn't a code is malformed.
- Amounts and percentages have at most four decimals, and rates at most ten. A row with more, or with
  an amount that's much over 922 trillion, is malformed.
- A table is malformed if it lists an id, a code or a route twice, has two agreements or two minimums with
  the same conditions, or names an unknown currency. If neither of a term's airports is in weights.csv,
  its `from` is the one that's named.
- A ticket that's listed twice stops the run even if its rows agree, have different issuers or would be
  refused. The message has the later line, and the id as it's written there. Naming a file twice repeats
  its tickets.
- Any two ids are the same if they differ only in spaces, characters that can't be seen, the kind of dash,
  or the form of a letter or digit (Unicode's NFKD). Nothing more is ignored for agreements and minimums.
  For tickets, dashes of any kind are then dropped, then zeros at the start, and the case of A to Z is
  ignored, even under an accent. So `0-01` is `1`, `00` is `0` and `é1` is `É1`.
- An id with nothing to see is malformed, and so is a ticket's with nothing but dashes. In asking whether a
  ticket's id ends in `E+` or `e+` and digits, only what's ignored in any id is ignored, so `1E+1-2` is
  accepted.
