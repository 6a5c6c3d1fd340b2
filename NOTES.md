# Notes

## Rules that must always hold
1. Nobody judges their own dispute, or a party they have traded with.
2. Nobody sits twice on one dispute, even after their seat expired, or on its appeal.
3. A panel has as many seats for buyers as for sellers, and neither side takes the other's.
4. The award is the middle of the jurors' proposals. It's only made early if no possible remaining
   votes could change it. A settlement isn't an award, so a dispute may end with none.
5. In an award or a settlement, the refund and the seller's remainder add up exactly to the price,
   and neither is negative.
6. A final award never changes, and a final dispute is never settled.
7. Only the parties and the marketplace see an award, and nobody is told who the jurors were.
8. A vote is only cast by its own juror, in time. It's lost only by its juror's trade with a party,
   by the marketplace ending that juror's key, or by a new price.
9. An award stays as it is unless a party appeals in time, and the appeal has a larger panel. A
   settlement may take the place of a first award, but only within its 72 hours.
10. Nobody is given a seat without paid trades with three different members on the side where they
    sit.
11. Once the marketplace ends a member's key, no seat that they then held counts toward an award
    that's still to be made.
12. A dispute is settled only by a party who accepts the other's standing offer, or who concedes
    everything. Either way, they have named the refund.
13. A settled dispute never changes.
14. No juror is shown an offer or a settlement, and no reply gives away a vote from a panel that made
    no award.
15. Only the marketplace changes a price. A trade's buyer, seller and item never change, and no trade
    is ever removed.
16. Nobody is held to an offer that they made before the price changed.
17. A vote only counts at the price that its juror was shown, and is never above it. The seats and
    votes that an earlier build stored are the exception (README.md, "Older data").

## Other rules
**Correcting a price**
- The corrected price is the trade's and its dispute's from then on, for reports, experience, offers,
  votes and refunds. The status and its deadline stay, and nobody is told of the change.
- A new price takes away every seat and vote on the dispute, so it never makes an award. The seats
  are offered again at once, and those jurors never sit on that dispute again, even if the price is
  put back.
- After 401, 403 and 400, the first of these applies: 404 for an unknown trade, 200 with no change for
  the price that it already has, 409 `nothing_to_refund` for 0 if it has a dispute, and 409
  `price_relied_on` if that has had an award, even one under appeal, or a settlement. A refusal
  leaves the trade, the seats and the votes as they were.

**Who may sit**
- Only a paid trade, whose price is above 0, counts toward experience and side, and in `GET /me`.
- A member sits on the side where they have more paid trades, as a buyer on a tie. They're
  experienced if those are with three different members. The other side's partners don't help, so
  a member who changes side can stop being experienced.
- Accounts that pay each other can qualify. Trades alone can't reveal that, so nothing tries to.
- A close link is a trade with the party, or three trading partners in common. One shared partner
  isn't enough, since a large seller would link nearly everyone. A free trade counts for both.
- Experience and partners in common only count when a seat is given. The seat, its side and its vote
  stay, whatever becomes of those.

**Seats and votes**
- A panel is 3 + 3, and the one appeal has 5 + 5. A seller has 48 hours to answer, a juror 24 hours
  to vote, and a party 72 hours to appeal.
- Deadlines go by the clock, even during an outage. So a long one can use up a party's time to
  answer or appeal, and the award is then final.
- A volunteer gets the oldest case that was open to them as of their search, or the next one if it
  has just been filled. An older seat that's freed during their request is left for the next
  volunteer.
- A request for a seat only uses up its `Idempotency-Key` if it gives a new seat. Otherwise nothing
  is saved, and a repeat asks afresh.
- A member owes at most one vote at a time, and can't decline a case. Asking again shows the same one.
- Jurors can vote before their panel is full, and a vote can't be changed. An award releases those
  who haven't voted, and they still can't sit on its appeal.
- A juror whose trade with a party is reported before the award loses their seat, and their vote is
  discarded. That holds for a free trade too.
- Ending a member's key by `DELETE` does the same on every undecided panel, first or appeal, and
  those seats are offered again at once. With a new key, they still can't sit on those disputes.
  The reply doesn't say whether they were a juror, and a 404 changes nothing.

**Disputes and awards**
- Only the buyer opens a dispute, once for each trade, at any time after it. They drop it by
  conceding, and can't open it again. A free trade can't be disputed.
- Unless its parties settle, a case waits for its jurors for as long as it takes, since the spec
  allows no award that remaining votes could change. So where volunteers are few, the loser can put
  off paying by appealing.
- A panel has two middle proposals. The award is halfway between them, and an odd cent stays with
  the seller. Taking either one alone would let one side's jurors decide a case by themselves.
- The service only knows the trades that have been reported. One that's reported after an award
  doesn't set it aside, even if it was made earlier, and nor does ending a key. The remedy is the
  appeal, so there's none for a final award.
- Either party may appeal, whatever the award, and the appeal's award may be better or worse for them.

**Offers and settlements**
- Either party may offer, withdraw, accept or concede until the dispute is `settled` or `final`, or
  its time to appeal has run out, even if the status hasn't turned yet.
- Offers settle nothing by themselves, even equal ones. An offer isn't the seller's answer, and moves
  no deadline.
- Each party may make 20 offers on a dispute. Repeating an amount counts, and a refusal doesn't.
  Nothing gives one back, not even an appeal, a corrected price or the ending of their key.
- Both offers end when the price changes, a panel makes an award, an appeal is lodged, or the dispute
  becomes `final` or `settled`. The seller's answer, or its deadline, ends neither.
- Ending a party's key by `DELETE` withdraws all of their offers, and replacing it by `POST` doesn't.
  Neither undoes a settlement, even one that a thief made.
- A settlement takes the dispute out of the queue, and releases those who owe it a vote. Its `award`
  and `appeal` stay as they were, for the record.
- On these four routes, a malformed body is 400, and so is an amount below 0 or above 10^12. Then
  the first of these applies: 403 `not_a_member` for the marketplace, 404 for anyone but a party, 409
  `dispute_closed`, 400 `over_price`, 409 `too_many_offers`, 409 `no_such_offer` and 409
  `not_a_concession`. Accepting more than the price is `no_such_offer`, and conceding more is
  `not_a_concession`.

**Who learns what**
- Jurors see the item, the price and both statements. They don't see the parties' ids, other votes,
  the award, or on an appeal the first award. An appeal adds no evidence.
- The parties can't tell whether anyone had voted on the panel that their settlement cut short.
- The parties see each counted proposal with its reason, sorted by amount. A reason is shown as it
  was written, so a juror can still give themselves away in it.
- A volunteer may learn that their side has a free seat, by being given it. So one who asks just as
  an earlier juror's 24 hours end can learn whether that seat was used, though not whose it was or
  what they proposed.
- The marketplace is trusted. It issues every key, so it can sign in as any member, see the case
  that they owe a vote on, and cast it.
