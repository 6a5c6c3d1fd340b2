# Notes

## Open questions about the spec
1. **A balanced panel has an even size, so it has two middle values.** The award is halfway between
   them, and an odd cent stays with the seller. Taking either one alone would let one side's jurors
   decide a case by themselves.
2. **What is a "close trading link"?** Here it's a trade with the party, or three trading partners
   in common. One shared partner isn't enough, since a large seller would link nearly everyone.
3. **Who is "experienced", and who counts as a buyer or a seller?** A member sits on the side where
   they have more trades (as a buyer if that's a tie), and needs three trades on that side.
4. **What if too few volunteers come?** The case waits for as long as it takes. Nothing shrinks the
   panel or makes a default award, so a marketplace with few members can leave an appeal undecided.
   The loser can then put off paying by appealing. The first award could stand after a time instead.
5. **The spec gives no sizes or times.** A panel is 3 + 3, and the one appeal has 5 + 5. A seller has
   48 hours to answer, a juror 24 hours to vote, and a party 72 hours to appeal.
6. **The service only knows the trades that the marketplace has reported.** One that's reported
   after a panel has decided doesn't reopen the case, even if it was made earlier. While the award
   can still be appealed, it could be set aside instead.
7. **A volunteer can tell whether their side has a free seat,** by being given it or not. So someone
   who asks just as an earlier juror's 24 hours end can learn whether that seat was used, though not
   whose it was or what they proposed. Refilling seats at once makes that hard to avoid.
8. **Should four accounts be able to decide a case?** Two pairs who trade three free items each are
   experienced, and four equal votes make an award. They can't name a case, but can vote their way
   down the queue to it, and six can do the same on appeal. The alternatives are to count only paid
   trades with different partners, or to draw cases at random.
9. **Should a vote be lost for anything but a trade with a party?** It still counts if its juror
   comes to have three partners in common with a party, or if the marketplace ends their key, as
   for fraud. Either could strike the seat instead.
10. **Should deadlines stop while the service is down?** They don't, so a long outage can use up a
    party's time to answer or appeal, and the award is then final.
11. **Is the marketplace trusted with who the jurors are?** It issues every key, so it can sign in
    as any member, see the case that they owe a vote on, and cast it. Only a sign-in of the
    members' own would stop that.

## Rules that must always hold
1. Nobody judges their own dispute, or a party they have traded with.
2. Nobody sits twice on one dispute, even after their seat expired, or on its appeal.
3. A panel has as many seats for buyers as for sellers, and neither side takes the other's.
4. The award is the middle of the jurors' proposals. A case closes early only if no possible
   remaining votes could change it.
5. The refund and the seller's remainder add up exactly to the price, and neither is negative.
6. A final award never changes.
7. Only the parties and the marketplace see an award, and nobody is told who the jurors were.
8. A vote is only cast by its own juror, in time. It's only lost by a trade with a party.
9. An award stays as it is unless a party appeals in time, and the appeal has a larger panel.

## Other rules
- A juror who trades with a party before the award loses their seat, and their vote is discarded.
  Partners in common are only counted when a seat is given.
- A seat keeps the side that its juror had when it was given, whatever they trade afterwards.
- A member owes at most one vote at a time, and can't decline a case. Asking again shows the same one.
- Jurors can vote before their panel is full, and a vote can't be changed. An award releases those
  who haven't voted, and they still can't sit on its appeal.
- Jurors see the item, the price and both statements. They don't see the parties' ids, other votes,
  the award, or on an appeal the first award. An appeal adds no evidence.
- The parties see each counted proposal with its reason, sorted by amount. A reason is shown as it
  was written, so a juror can still give themselves away in it.
- Only the buyer opens a dispute, once for each trade, at any time after it, and it can't be
  withdrawn. A trade with a price of 0 counts as a link and as experience, but can't be disputed.
- Either party may appeal, whatever the award, and the appeal's award may be better or worse for them.
- Ending a member's key doesn't take away their seat or their vote. An unused seat just expires.
- A volunteer gets the oldest case that was open to them when they asked, or the next one if it has
  just been filled. An older seat that's freed during their request is left for the next volunteer.
- A request for a seat only uses up its `Idempotency-Key` if it gives a new seat. Otherwise nothing
  is saved, and a repeat asks afresh.
