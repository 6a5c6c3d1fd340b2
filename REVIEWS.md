# Reviews

## 2027-01-09, at fdc1473

### Bugs
1. **A concession with a malformed body gives away the whole price, for good.**
   - Input: Ann disputes Bo's lamp at 8000. Bo sends `POST /disputes/:id/concede` with the JSON body
     `{"refund": -1}`, `{"refund": 1000000000001}` or just `{`.
   - Right answer: 400, and no change. NOTES.md says of the four routes for settling that "a
     malformed body is 400, and so is an amount below 0 or above 10^12".
   - What it did: 200, with `{"refund": 8000, "seller_keeps": 0, "how": "conceded"}`. The likeliest
     slip ends the same way: Bo sends `{"refund": 3000}`, as he would to `offer` or `accept`, and
     pays 8000. Other routes refuse a field that they don't take. `DELETE /disputes/:id/offer` also
     answers 200 to each of those bodies.
2. **A juror with very many votes on one party's disputes can't have their trade with that party
   reported, and goes on judging them.** It takes a very large queue.
   - Input: 12,000 buyers each dispute a trade with `shop`, which answers. Jo and two other buyers
     vote on all of them. Each statement and reason has 4,000 bytes. The marketplace then reports
     that Jo bought from `shop`.
   - Right answer: 201, and Jo loses those seats and votes (rule 1 in NOTES.md). README.md gives no
     limit on reporting a trade, and ending a key is meant to work at this size.
   - What it did: 422 `over_cpu`, six times out of six, with nothing saved. One seller's vote then
     made an award that counted Jo's. With 20,000 disputes it was 413 `over_memory`, and with 10,000
     it failed once and then worked. It worked with 5,000, and with 20,000 that had one vote each and
     texts of 200 bytes. After Jo's key was ended, the trade could be reported.

### For the owner to decide
README.md or NOTES.md names each of these gaps. I tried them, and each can cost a party money. The
gaps that you settled after the first review aren't repeated.
1. **A price that's known to be wrong can still be paid on** (NOTES.md, questions 1 and 2). A lamp
   was reported at 80000 for 8000. After three votes of 40000, correcting it was 409
   `price_relied_on`, and a fourth vote awarded 40000, five times what was paid. It was also 409
   after an award, and on an appeal with no votes yet, whose final award was 40000 again. The ticket
   lists no such refusal.
2. **A mistyped correction can make the award, and then can't be taken back.** At 80000, the votes
   were 800, 800, 3000 and 4000. Sending 800 for 8000 awarded 800 and released the panel. Sending
   8000 straight after was 409, so an appeal can't award more than 800 either.
3. **Votes that were cast at the wrong price count at the new one,** even when none is above it.
   Three jurors gave a full refund of 800, and the price was corrected to 8000. Three more gave a
   full refund, and the award was 4400. Likewise, votes for a tenth of 80000 became full refunds at
   8000. The parties aren't told which price an opinion was about.
4. **A seller can concede a price that they never saw.** The price went from 8000 to 80000, and the
   seller's concession then settled at 80000. Putting the price back was 409. Unlike an acceptance,
   a concession names no amount.
5. **The marketplace can read a vote on an undecided panel** (question 3). With votes of 40000, 30000
   and 12345, a price of 12344 was 409 and 12345 was 200. It could then put the old price back.

### What else I tried, and found right
- 600 random disputes on the built server, against a model that tries every remaining vote. They had
  some 4,000 corrections, with appeals, struck jurors and 57 kills.
- 300 races among two corrections, an acceptance and a deciding vote.
- Odd numbers, paths, text and page cursors, strangers, and repeats of an `Idempotency-Key`, also
  after a restart. One oddity does no harm: a juror who has voted, and is no longer experienced, gets
  403 for a repeat of the request that seated them.
- Corrections around each deadline and an outage, 120 rounds of silent jurors on one panel, and a
  clock that was a year fast and then put back.
- Paging through 200 of the largest disputes, README.md's example, and the first build's data.
- A second server on the same folder, which is refused. So is a data file that's cut short after a
  clean stop. After a kill, the store takes that for a torn write, logs it, and opens with the rest.

### What README.md calls proved
"Otherwise only its party ends an offer" left out a corrected price. And the claims on today's routes
mostly stop at the functions that they call. In a copy, all 180 were still proved when one route
dropped a vote of 4242, another refused a price of 4242, and a third gave the seller one hour to
answer. README.md is corrected on both points.

## 2027-01-09, a second review, at 7ef1acb
The code hasn't changed since the review above, so its bugs and gaps are still open.

### Bug
1. **A dealer whose case is filled as they ask is refused, and holds up every other write.** It takes
   a large marketplace, and asking again works.
   - Input: The marketplace of slow/search.stet, where 100 shops with 30,000 sales each have a dispute.
     Two dealers, also with 30,000 sales each, have three customers in common with every shop. Ann's
     lamp is older than the shops' disputes, and has one seller's seat left. Her vase is younger.
     Both dealers send `POST /seat` at the same time.
   - Right answer: One gets the lamp, and the other gets the vase. NOTES.md gives a volunteer "the next
     one if it has just been filled". README.md says that other requests go on during a search of
     this size, and that a long search holds up no other write.
   - What it did: In four tries out of six, the second dealer got 422 `over_cpu`, "ask for less at
     once", and the report of an unrelated trade waited for a second. With four dealers, up to three
     got 422, and that report waited for up to 3 s.
   - One dealer can do it alone, by sending their vote on the lamp and `POST /seat` together. That
     was 422 in two tries out of six, with the same wait.

### For the owner to decide
README.md or NOTES.md names the limit behind each of these.
1. **A juror can vote on a price that they never saw.** Four jurors were shown 80000, and the price was
   then corrected to 8000. Each voted 8000, "A tenth back.", and got 204, so the award was the whole
   price. These votes came after the correction, so discarding earlier ones wouldn't help.
2. **A thief's concession is for good, even before it's paid.** Bo's key conceded 8000, and the dispute
   stayed `settled` when that key was ended straight after. Ending a key does withdraw its offers, but
   a thief who concedes needs none. They can also use up all 20 offers, and Bo's first with a new key
   was then 409 `too_many_offers`.
3. **When memory is full, parties can't appeal or answer, and the service still looks well.** With
   `STET_MEMORY=256M` and some 285,000 trades, an appeal and an answer were 507, while a vote and an
   acceptance went through. Deadlines go by the clock, as in an outage, but `GET /healthz` said `ok`.
   It also said so when a replaced data file made every write 503.
4. **A very large dealer can be refused every time.** A volunteer and the seller in their next case
   each had two million sales, with no customer in common. `POST /seat` was 422 `over_cpu`, three
   times out of three. With one million each it worked.

An appeal ignores its body too, like the concession in the first bug above. One that's sent with a
`statement` gets 200, and the statement is dropped. Issuing and ending a key both accept the body `{`.

### What else I tried, and found right
- 28 callers at once for 90 s, on a copy whose deadlines were seconds. They took 46,000 seats on 3,600
  disputes, among expiries, appeals, offers, corrections, new links and ended keys. There was no 5xx,
  nobody sat twice, and each award followed from its acknowledged votes. The real build then showed
  that data unchanged.
- 50,000 deadlines that had passed during an outage, with a kill while they were caught up. It took 2 s.
- Data from the builds before each of the last three tickets, after a kill and after a clean stop.
  Each of those builds then refused the newer data, and left it whole.
- Ending a key with seats or offers on 10,000 large disputes, under nine memory limits. It either
  worked or was refused with the key still in place, and the server always started again.
- Members who try to fill 1 GB with 800,000 idempotency keys. They got 507, and others could still
  appeal.
- A repeat of the request for a key, one idempotency key from two callers or on two routes, and 800
  old tokens just after they were replaced or ended.
- A data file that's replaced in use, missing or has one bit changed, and a folder that's reached by
  a link. Nothing acknowledged was lost without a warning. But if the folder is moved in use and a copy
  is put in its place, later writes go to the moved one, and nothing is logged.
- The largest page of control characters for 32 readers at once, invisible statements, repeated JSON
  fields, odd marketplace tokens, and 100,000 trades each with one shared partner.

As the issue asked, I didn't check what README.md calls proved.
