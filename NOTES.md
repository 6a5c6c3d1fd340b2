# Notes

## Rules that must always hold
Seats and votes that an earlier build stored can be exceptions to rules 2 to 4 (README.md, "Older
data").

1. Nobody judges their own dispute, or a party they have traded with. Nobody sits twice on one
   dispute, even after losing their seat, or on its appeal.
2. A panel has as many seats for buyers as for sellers, and neither side takes the other's. Nobody
   is given one without paid trades with three different members on that side.
3. A vote is only cast by its own juror, in time, and is never changed or above the price.
4. On an undecided panel, a juror loses their seat and any vote in just these four ways. The seat
   then goes back in the queue, and losing it never makes an award.
   - They don't vote in time.
   - Their trade with a party is reported, even a free one.
   - The marketplace ends their key. Replacing it doesn't count.
   - The price changes, so a vote only counts at the price that its juror was shown.
5. The award is the middle of the jurors' proposals. It's only made early if no possible remaining
   votes could change it.
6. A first award stands unless a party appeals to a larger panel, or the parties settle, within its
   72 hours. A final or settled dispute never changes.
7. A dispute is settled only by a party who accepts the other's standing offer, or who concedes
   everything. Either way, they have named the refund. Nobody is held to an offer that they made
   before the price changed.
8. In an award or a settlement, the refund and the seller's remainder add up exactly to the price,
   and neither is negative.
9. Only the parties and the marketplace see an award, an offer or a settlement. Nobody is told who
   the jurors were, and no reply gives away a vote from a panel that made no award.
10. Only the marketplace changes a price. A trade's buyer, seller and item never change, and no
    trade is ever removed.

## Other rules
**Who may sit**
- A member sits on the side where they have more paid trades, as a buyer on a tie. They're
  experienced if those are with three different members, so one who changes side can stop being
  experienced. A trade is paid if its current price is above 0.
- A close link is a trade with the party, or three trading partners in common, and free trades
  count. One shared partner isn't enough, since a large seller would link nearly everyone.
- Experience, side and partners in common only count when a seat is given.

**Seats and votes**
- A volunteer gets the oldest case that was open to them as of their search. An older seat that's
  freed during their request is left for the next volunteer.
- A member owes at most one vote at a time, and can't decline a case. Asking again shows the same
  one.
- Jurors can vote before their panel is full. An award or a settlement takes the case out of the
  queue, and releases those who haven't voted.
- Unless its parties settle, a case waits for its jurors for as long as it takes. So where
  volunteers are few, the loser can put off paying by appealing.

**Disputes and awards**
- A buyer can dispute a paid trade once, at any time. They drop the dispute by conceding.
- Deadlines go by the clock, even during an outage, which can use up a party's time to answer or
  appeal.
- An odd cent of the award stays with the seller. Taking just one of the two middle proposals would
  let one side's jurors decide a case by themselves.
- A trade that's reported after an award doesn't set it aside, even if it was made earlier, and nor
  does ending a key. The remedy is the appeal, so there's none for a final award.
- Either party may appeal, whatever the award, and may come off better or worse. An appeal adds no
  evidence.
- Nobody is told that a price has been corrected.

**Offers and settlements**
- The parties may negotiate until the dispute is `settled` or `final`, or its time to appeal has run
  out, even if the status hasn't turned yet.
- Offers settle nothing by themselves, even equal ones. An offer isn't the seller's answer.
- Repeating an amount counts toward a party's 20 offers, and a refusal doesn't. Nothing gives one
  back.
- Ending a key undoes no settlement, even one that a thief made.

**Refusals and repeats**
- A missing or wrong key is 401, a member on one of the marketplace's routes gets 403, and then a
  malformed body is 400, as is an amount out of range.
- For an answer, an appeal or a vote, an unknown dispute is 404, and then the marketplace gets 403
  `not_a_member`. For an offer, a withdrawal, an acceptance or a concession, that 403 comes first.
  Any other outsider gets 404.
- Those last four then get the first that applies of 409 `dispute_closed`, 400 `over_price`, 409
  `too_many_offers`, 409 `no_such_offer` and 409 `not_a_concession`. Accepting more than the price
  is `no_such_offer`, and conceding more is `not_a_concession`.
- A correction gets the first that applies of 404 for an unknown trade, 200 for the price that it
  already has, 409 `nothing_to_refund` for 0 on a disputed trade, and 409 `price_relied_on` after an
  award or a settlement.
- Ending the key of a member who has none is 404, and changes nothing.
- A request for a seat only uses up its `Idempotency-Key` if it gives a new seat. A repeated request
  for a key is 409 `already_done`, with no token.

**Who learns what**
- Jurors see the item, the price, the problem and both statements, but not the parties' ids.
- The parties see each counted proposal with its reason, sorted by amount. A reason is shown as it
  was written, so a juror can still give themselves away in it.
- A volunteer who asks just as an earlier juror's 24 hours end can learn whether that seat was used,
  though not whose it was or what they proposed.
- The marketplace is trusted. It issues every key, so it can sign in as any member, see the case
  that they owe a vote on, and cast it.
