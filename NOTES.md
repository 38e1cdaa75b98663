# Notes

## Open questions about the spec
- **What if weight alone leaves a leg below its minimum?** The leg is raised to its minimum, and the
  other legs that go by weight pay for it. If the minimums add up to more than the fare, the ticket
  is refused.
- **Which of several agreements is set aside?** The one that grants the most beyond what its leg
  would get with no agreements at all, and so on until no leg is short. One that grants no more than
  that takes nothing from the other legs, so it always stands.
- **Does a leg whose agreement was set aside fall back on a less specific one?** No. It goes by weight.
- **What if an agreement grants less than its own leg's minimum?** The spec sets one aside only for
  *another* leg, so it stands, and is raised to the minimum.
- **What if every leg has an agreement?** What they leave is divided by weight among all the legs. If
  they overdraw the fare, an agreed amount counts as its leg's minimum, and is the one that's named.

## Rules that must always hold
1. The legs' shares add up to the fare, in its smallest currency unit.
2. No leg gets less than its minimum.
3. A leg gets its most specific agreement, unless that agreement is shown as set aside.
4. Every agreement that is set aside names another leg's minimum that it really would have broken.
5. What the agreements and minimums leave is divided by weight, to within one unit.
6. A carrier's settlement depends on its own legs' shares alone. Currency rounding is shown
   separately, and is at most half a unit.
7. No ticket is paid twice, and none is left out without a word.
