# Reviews

## 2027-01-09, at fdc1473

### Bugs
1. **A concession with a malformed body gives away the whole price, for good.**
   - Input: Ann disputes Bo's lamp at 8000. Bo sends `POST /disputes/:id/concede` with the JSON body
     `{"refund": -1}`, `{"refund": 1000000000001}` or just `{`.
   - Right answer: 400, and no change. NOTES.md says of the four routes for settling that "a
     malformed body is 400, and so is an amount below 0 or above 10^12".
   - What it did: 200, with `{"refund": 8000, "seller_keeps": 0, "how": "conceded"}`. The likeliest
     slip ends the same way: Bo sends `{"refund": 3000}`, as he would to `offer` or `accept`, and
     pays 8000. Other routes refuse a field that they don't take. `DELETE /disputes/:id/offer` also
     answers 200 to each of those bodies.
2. **A juror with very many votes on one party's disputes can't have their trade with that party
   reported, and goes on judging them.** It takes a very large queue.
   - Input: 12,000 buyers each dispute a trade with `shop`, which answers. Jo and two other buyers
     vote on all of them. Each statement and reason has 4,000 bytes. The marketplace then reports
     that Jo bought from `shop`.
   - Right answer: 201, and Jo loses those seats and votes (rule 1 in NOTES.md). README.md gives no
     limit on reporting a trade, and ending a key is meant to work at this size.
   - What it did: 422 `over_cpu`, six times out of six, with nothing saved. One seller's vote then
     made an award that counted Jo's. With 20,000 disputes it was 413 `over_memory`, and with 10,000
     it failed once and then worked. It worked with 5,000, and with 20,000 that had one vote each and
     texts of 200 bytes. After Jo's key was ended, the trade could be reported.

### For the owner to decide
README.md or NOTES.md names each of these gaps. I tried them, and each can cost a party money. The
gaps that you settled after the first review aren't repeated.
1. **A price that's known to be wrong can still be paid on** (NOTES.md, questions 1 and 2). A lamp
   was reported at 80000 for 8000. After three votes of 40000, correcting it was 409
   `price_relied_on`, and a fourth vote awarded 40000, five times what was paid. It was also 409
   after an award, and on an appeal with no votes yet, whose final award was 40000 again. The ticket
   lists no such refusal.
2. **A mistyped correction can make the award, and then can't be taken back.** At 80000, the votes
   were 800, 800, 3000 and 4000. Sending 800 for 8000 awarded 800 and released the panel. Sending
   8000 straight after was 409, so an appeal can't award more than 800 either.
3. **Votes that were cast at the wrong price count at the new one,** even when none is above it.
   Three jurors gave a full refund of 800, and the price was corrected to 8000. Three more gave a
   full refund, and the award was 4400. Likewise, votes for a tenth of 80000 became full refunds at
   8000. The parties aren't told which price an opinion was about.
4. **A seller can concede a price that they never saw.** The price went from 8000 to 80000, and the
   seller's concession then settled at 80000. Putting the price back was 409. Unlike an acceptance,
   a concession names no amount.
5. **The marketplace can read a vote on an undecided panel** (question 3). With votes of 40000, 30000
   and 12345, a price of 12344 was 409 and 12345 was 200. It could then put the old price back.

### What else I tried, and found right
- 600 random disputes on the built server, against a model that tries every remaining vote. They had
  some 4,000 corrections, with appeals, struck jurors and 57 kills.
- 300 races among two corrections, an acceptance and a deciding vote.
- Odd numbers, paths, text and page cursors, strangers, and repeats of an `Idempotency-Key`, also
  after a restart. One oddity does no harm: a juror who has voted, and is no longer experienced, gets
  403 for a repeat of the request that seated them.
- Corrections around each deadline and an outage, 120 rounds of silent jurors on one panel, and a
  clock that was a year fast and then put back.
- Paging through 200 of the largest disputes, README.md's example, and the first build's data.
- A second server on the same folder, which is refused. So is a data file that's cut short after a
  clean stop. After a kill, the store takes that for a torn write, logs it, and opens with the rest.

### What README.md calls proved
"Otherwise only its party ends an offer" left out a corrected price. And the claims on today's routes
mostly stop at the functions that they call. In a copy, all 180 were still proved when one route
dropped a vote of 4242, another refused a price of 4242, and a third gave the seller one hour to
answer. README.md is corrected on both points.
