# Juries of Buyers and Sellers

This is an HTTP service in which experienced members of a secondhand marketplace decide its
disputes.

The marketplace reports its trades and gets each member a key. A buyer complains about a trade, and
the seller has 48 hours to answer. Volunteers are then seated on the oldest case that they may
judge, three buyers and three sellers to a panel, with no close trading link to either party. Each
has 24 hours to propose a refund, or their seat goes to someone else. The middle proposal is the
award, which is made as soon as the remaining votes can't change it. For 72 hours, either party may
appeal to five new buyers and five new sellers, whose award is final. Until an award is final, the
parties can settle: one accepts the other's offer, or concedes everything.

The service moves no money. The marketplace pays the `settlement` when a dispute's `status` is
`settled`, and the `award` only when it's `final`. **A settled dispute may still show an `award`,**
which is only there for the record. [NOTES.md](NOTES.md) has the detailed rules.

## Running it

    stet build
    export MARKETPLACE_TOKEN=choose-a-long-random-secret
    tmp/main

The token needs at least 16 bytes. The server listens on `HOST`:`PORT` (127.0.0.1:8080), and keeps
its data in the folder `DATA` (data/). In another shell with the same `MARKETPLACE_TOKEN`, this
takes a dispute to an award, and then settles it:

```sh
call() { curl -s -X "$2" "127.0.0.1:8080$3" -H "Authorization: Bearer $1" ${4:+--json "$4"}; echo; }
field() { sed "s/.*\"$1\":\"\([^\"]*\)\".*/\1/"; }
key() { call "$MARKETPLACE_TOKEN" POST "/members/$1/key" | field token; }
trade() {
  call "$MARKETPLACE_TOKEN" PUT "/trades/$1" \
    "{\"buyer\": \"$2\", \"seller\": \"$3\", \"item\": \"Brass lamp\", \"price\": 8000}"
}

trade lamp ann bo
ann=$(key ann) bo=$(key bo)
id=$(call "$ann" POST /disputes \
  '{"trade": "lamp", "problem": "damaged", "statement": "The shade is cracked."}' | field id)
call "$bo" POST "/disputes/$id/answer" '{"statement": "It was whole when I sent it."}'

# Cy and Di become experienced buyers, and Ed and Flo experienced sellers.
for n in 1 2 3; do
  trade "a$n" cy "shop$n"; trade "b$n" di "shop$n"; trade "c$n" "fan$n" ed; trade "d$n" "fan$n" flo
done

# Four of six agree, so the last two seats aren't needed.
for name in cy di ed flo; do
  juror=$(key $name)
  call "$juror" POST /seat
  call "$juror" POST "/disputes/$id/vote" '{"refund": 2500, "reason": "A shade costs about that."}'
done

call "$ann" GET "/disputes/$id"    # "award":{"refund":2500,"seller_keeps":5500,"opinions":[…]}

# Bo would rather pay a little more than risk an appeal.
call "$bo" POST "/disputes/$id/offer" '{"refund": 3000}'
call "$ann" POST "/disputes/$id/accept" '{"refund": 3000}'    # "status":"settled"
```

## Routes

| Caller | Route | What it does |
|-|-|-|
| Marketplace | `PUT /trades/:id` | Records `buyer`, `seller`, `item` and `price`. It can be repeated, but only with the trade as it now stands |
| Marketplace | `PUT /trades/:id/price` | Takes `price`, and returns the corrected trade. A trade that has a dispute can't be made free |
| Marketplace | `POST /members/:member/key` | Returns the member's new `token`, which replaces any old one. Their seats, votes and offers stay |
| Marketplace | `DELETE /members/:member/key` | Ends the member's key, their offers, and their seats and votes on undecided panels |
| Member | `GET /me` | Shows their paid purchases and sales, and the side that they'd sit on |
| Buyer | `POST /disputes` | Takes `trade`, `problem` (`damaged` or `not_as_described`) and `statement` |
| Seller | `POST /disputes/:id/answer` | Takes `statement` |
| Party, marketplace | `GET /disputes/:id` | Shows the `status`, its `deadline`, the `offers`, and any `award`, `appeal` and `settlement` |
| Party, marketplace | `GET /disputes` | Lists them, newest first. It takes `limit`, and a page's `next` as `from` |
| Party | `POST /disputes/:id/appeal` | Sets the award aside, and queues the case for the larger panel |
| Party | `POST /disputes/:id/offer` | Takes `refund`, which becomes their standing offer. Each party may make 20 |
| Party | `DELETE /disputes/:id/offer` | Withdraws their standing offer |
| Party | `POST /disputes/:id/accept` | Takes `refund`, and settles at that if it's the other party's standing offer |
| Party | `POST /disputes/:id/concede` | Takes `refund`, and settles at that if it's 0 from the buyer, or the current price from the seller |
| Member | `POST /seat` | Seats them and shows the case, or answers 204 if there's none for them |
| Juror | `GET /seat` | Shows the case that's waiting for their vote |
| Juror | `POST /disputes/:id/vote` | Takes `refund` and `reason` |
| Anyone | `GET /healthz` | Says `ok` while the server is running |

A `status` is `awaiting_answer`, `deliberating`, `appealable`, `final` or `settled`. `offers` has an
amount or null for the `buyer` and the `seller`. A `settlement` has `refund`, `seller_keeps` and
`how`, which is `agreed` or `conceded`. A refusal has a code in `error`, and a `message`. A write
with no fields takes no body, or `{}`, and any malformed body or unknown field is 400. A write
that's repeated with the same `Idempotency-Key` header is done once.

## Limits

- **Sizes.** Amounts are whole cents, up to 10^12. An id is 1 to 64 ASCII letters, digits, `-` or
  `_`, and its case matters. An item's name has up to 500 bytes, and a statement or a reason up to
  4,000. A page has 50 disputes, unless `limit` asks for 1 to 200.
- **A price has to be corrected before its dispute's first award or a settlement.** After that, even
  during an appeal, the marketplace has to put things right outside this service.
- **Accounts that pay each other can become jurors,** and four of them can decide a case. Trades
  alone can't reveal that. If the marketplace finds such an account, it should end its key.
- **The data has to fit in memory.** Three million paid trades took 1 GB, and 11 s to start. An
  `Idempotency-Key` keeps its reply for a day, and takes more memory than a trade. Reporting a trade
  is safe to repeat without one.
- **Once memory is full, appeals and answers can get 507 while their deadlines run on, and
  `GET /healthz` still says `ok`.** Every new trade gets 507 too, even a juror's with a party.
  Ending that juror's key still works if they have only a few seats.
- **Long histories slow `POST /seat`.** Passing 100 shops with two million trades between them took
  a dealer a second, while other requests went on. The case that's found is checked again in a
  write, which took 0.1 s when the volunteer and a party each had 200,000 trades. **If they each
  have two or three million, `POST /seat` can be 422 every time.**
- **Ending a key, or reporting a juror's trade with a party, makes other writes wait** while it
  rewrites each dispute that loses a seat or an offer. For 20,000 disputes of 20 KB, that took 3 s
  and needed a memory limit of 1.8 GB. With too little memory, the reply is 503 or 507 and nothing
  changes. Replacing the key still locks the member out, but their votes and offers stand.

## Older data

An earlier build's data opens as it is. Back it up first if you may want to go back, since a build
with older rules refuses what this one writes. A dispute from before there were offers has none, and
old trades count toward experience only if they were paid.

An upgrade takes away no seat, vote or award, even one that today's rules wouldn't allow:
- **An earlier build kept seats and votes through a new price.** Those votes still count, so an
  opinion may be above the price, though an award never is. For up to 24 hours, a juror who was
  shown the old price can still vote. To clear an undecided first panel, correct its trade to
  another price and back.
- **An earlier build kept a member's seats and votes when their key was ended,** and seated members
  whose trades were free. To take either off every undecided panel, issue them a key and end it.

## What's proved

`stet prove --thorough` proves these for every input, given that the store works as its authors say.
They say nothing of a request that panics, or runs out of time or memory. A panel is undecided until
it makes an award, or its dispute is settled.

### For every route and the background job, including any added later

**Prices**
- Only the marketplace changes a price, and never after an award or a settlement. Nothing else about
  a trade changes, and no trade is removed.
- A dispute has its trade's parties and current price. A new price leaves it with no seat, vote or
  award.

**Seats and votes**
- Nobody is seated on their own dispute, or on that of someone with whom they then have a reported
  trade or three partners in common. Nobody sits twice on one dispute, counting lost seats and the
  appeal.
- Members only take seats for themselves, on the side that their paid trades give them, where they
  have three different partners. Both sides have as many seats, and neither fills more than its own.
- A vote is only cast by its own juror, in time and for no more than the price, and it never
  changes. Any that an earlier build left above the price are on fewer than half of their panel's
  seats.
- Nobody keeps a seat or a vote on an undecided panel once their trade with a party is recorded or
  their key is ended, and ending a key makes no award. Otherwise only a missed deadline or a new
  price takes one away. It never comes back.

**Awards**
- A panel has an award exactly when all possible remaining votes would give the same one. It's
  halfway between the two middle proposals, rounded down.
- A first award isn't final for 72 hours, and stands unless a party appeals or settles in that time.
  An appeal keeps it on record, and has a larger panel.
- A final or settled dispute never changes.

**Offers and settlements**
- Only a party settles, either at the other's standing offer or by giving them everything. That
  leaves the seats, the award and any appeal as they were.
- Only a party makes their own offer, for no more than the price, and at most 20 times on a dispute.
- Both offers end with a new price, an award, an appeal, or the dispute's end. Ending a party's key
  ends theirs. Otherwise only its party ends an offer.

### For the functions behind today's routes

It's only tested that a route always calls its function, gives it the right time, saves the change
and sends back the answer.
- The panels are 3 + 3 and 5 + 5, and the deadlines are set 48, 24 and 72 hours ahead. Acting on a
  deadline frees each late juror's seat for the queue.
- Experience and side follow the rule in NOTES.md.
- A search finds the oldest case that's open to a volunteer, from where it starts, where "oldest"
  means the lowest id. They're seated on it and shown it if it's still open to them. Otherwise they
  get the next that is, or another search is asked for. If their last seat runs out as they ask,
  it's only proved that they aren't told that there's no case while there is one.
- No change runs a search, and the one that seats a volunteer compares them with two parties at
  most.
- Every valid vote, offer, withdrawal, acceptance and concession is taken, at the amount that was
  sent, and a refused one changes nothing. An offer or a withdrawal changes only the offers. No
  other route accepts or concedes.
- A correction sets the price that was sent. It's refused just when it's a new price for a disputed
  trade, and is 0 or follows an award or a settlement. A refusal or the same price changes nothing.
  No correction touches another trade or dispute, a status or a deadline.
- The two `GET` routes only show a dispute to its parties and the marketplace. They see the standing
  offers, the counted votes behind each award, and the settlement just when the status is `settled`.
  Each refund and remainder add up to the price, and neither is negative.
- How a dispute is shown doesn't depend on who its jurors are, their sides, who cast which vote,
  lost seats, or the votes of a panel that made no award. Nor does whether a correction is refused.
  How a juror's case is shown depends only on its id, the evidence, the price and their own seat.
  This doesn't cover other replies, or how long a reply takes.

It's checked on every change, but not proved, that no trade has two disputes and that nobody owes
two votes at once.

## What's only tested

`stet test --thorough --scripts` runs the tests. The two scripts in slow/ are run by hand.
- The server agrees with a slow model over random histories. That covers whether the lowest id is
  the oldest, whether each deadline is acted on, and whether the routes accept what they should.
- A request for a seat searches again when it has to, and holds up no other write
  (slow/search.stet). A member who owes a vote is shown that same case, and a settlement releases
  them.
- Callers are signed in, only the buyer complains, only the seller answers, and a write's reply only
  shows a dispute to its parties. Refusals come in the order that NOTES.md gives.
- The marketplace's routes work, even for a juror with thousands of votes (slow/busy_juror.stet).
- `GET /me` shows the right experience, as fast for a dealer as for anyone.
- Every write refuses a body that it doesn't take. A member's request saves nothing unless it
  changes a dispute.
- No reply or refusal tells a party, the marketplace or another juror who has voted or lost a seat,
  or who gave which opinion. None tells a juror of an offer or a settlement. NOTES.md has the
  exceptions.
- Acknowledged votes, settlements and corrections survive crashes, power losses and full disks.
  Callers who act at the same time can't overfill a panel, appeal or settle twice, or use a seat or
  an offer that has just ended.
- Older data opens as described above.
