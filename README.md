# Juries of Buyers and Sellers

An HTTP service in which experienced members of a secondhand marketplace decide its disputes.

The marketplace reports its trades and gets each member a key. A buyer complains about a trade, and
the seller has 48 hours to answer. Volunteers then ask for a case, and are seated on the oldest one
that they may judge: three buyers and three sellers, with no close trading link to either party. Each
has 24 hours to propose a refund and give a reason, or their seat goes to someone else. The middle
proposal is the award, which is made as soon as the remaining votes can't change it. For 72 hours
either party may appeal to ten new jurors, whose award is final.

Until an award is final, the parties can settle the dispute themselves: one accepts the other's
offer, or concedes everything. The service moves no money. The marketplace pays the `settlement` when
a dispute's `status` is `settled`, and the `award` only when it's `final`. **A settled dispute may
still show an `award`,** which is only there for the record.

The marketplace can correct a trade's price. Any dispute about it then goes by the new one, both
offers end, and its jurors lose their seats and votes to new ones. **It has to do that before the
dispute's first award or a settlement.** Otherwise it gets 409 `price_relied_on`, even during an
appeal, and must put things right outside this service.

A member is experienced once they have paid trades with three different members, on the side where
they have more paid trades. **Accounts that pay each other can still qualify,** and four of them can
then decide a case. Trades alone can't reveal that, so the service doesn't try to. If the marketplace
finds such an account and ends its key, it loses every seat and vote on an undecided panel.

[NOTES.md](NOTES.md) says what "close" and "middle" mean here, and has the other rules.

## Running it

    stet build
    export MARKETPLACE_TOKEN=choose-a-long-random-secret
    tmp/main

It listens on `HOST`:`PORT` (127.0.0.1:8080), and keeps its data in the folder `DATA` (data/).
In another shell, with the same `MARKETPLACE_TOKEN`, this takes a dispute to an award, and then
settles it:

```sh
call() { curl -s -X "$2" "127.0.0.1:8080$3" -H "Authorization: Bearer $1" ${4:+--json "$4"}; echo; }
field() { sed "s/.*\"$1\":\"\([^\"]*\)\".*/\1/"; }
key() { call "$MARKETPLACE_TOKEN" POST "/members/$1/key" | field token; }
trade() {
  call "$MARKETPLACE_TOKEN" PUT "/trades/$1" \
    "{\"buyer\": \"$2\", \"seller\": \"$3\", \"item\": \"Brass lamp\", \"price\": 8000}"
}

trade lamp ann bo
ann=$(key ann) bo=$(key bo)
id=$(call "$ann" POST /disputes \
  '{"trade": "lamp", "problem": "damaged", "statement": "The shade is cracked."}' | field id)
call "$bo" POST "/disputes/$id/answer" '{"statement": "It was whole when I sent it."}'

# Cy and Di become experienced buyers, and Ed and Flo experienced sellers.
for n in 1 2 3; do
  trade "a$n" cy "shop$n"; trade "b$n" di "shop$n"; trade "c$n" "fan$n" ed; trade "d$n" "fan$n" flo
done

# Four of six agree, so the last two seats aren't needed.
for name in cy di ed flo; do
  juror=$(key $name)
  call "$juror" POST /seat
  call "$juror" POST "/disputes/$id/vote" '{"refund": 2500, "reason": "A shade costs about that."}'
done

call "$ann" GET "/disputes/$id"    # "award":{"refund":2500,"seller_keeps":5500,"opinions":[…]}

# Bo would rather pay a little more than risk an appeal.
call "$bo" POST "/disputes/$id/offer" '{"refund": 3000}'
call "$ann" POST "/disputes/$id/accept" '{"refund": 3000}'    # "status":"settled"
```

## Routes

| Caller | Route | What it does |
|-|-|-|
| Marketplace | `PUT /trades/:id` | Records `buyer`, `seller`, `item` and `price`. It can be repeated, but only with the trade as it now stands |
| Marketplace | `PUT /trades/:id/price` | Takes `price`, and returns the corrected trade. A trade that has a dispute can't be made free |
| Marketplace | `POST /members/:member/key` | Returns the member's new `token`, which replaces any old one. Their seats, votes and offers stay |
| Marketplace | `DELETE /members/:member/key` | Ends the member's token, withdraws their offers, and takes away their seats and votes on undecided panels |
| Member | `GET /me` | Shows their paid purchases and sales, and the side that they'd sit on |
| Buyer | `POST /disputes` | Takes `trade`, `problem` (`damaged` or `not_as_described`) and `statement` |
| Seller | `POST /disputes/:id/answer` | Takes `statement` |
| Party, marketplace | `GET /disputes/:id` | Shows the `status`, its `deadline`, the `offers`, and any `award`, `appeal` and `settlement` |
| Party, marketplace | `GET /disputes` | Lists them, newest first. It takes `limit`, and a page's `next` as `from` |
| Party | `POST /disputes/:id/appeal` | Sets the award aside, and queues the case for the larger panel |
| Party | `POST /disputes/:id/offer` | Takes `refund`, which becomes their standing offer. Each party may make 20 |
| Party | `DELETE /disputes/:id/offer` | Withdraws their standing offer |
| Party | `POST /disputes/:id/accept` | Takes `refund`, and settles at that if it's the other party's standing offer |
| Party | `POST /disputes/:id/concede` | Takes `refund`, and settles at that if it's 0 from the buyer, or the current price from the seller |
| Member | `POST /seat` | Seats them and shows the case, or answers 204 if there's none for them |
| Juror | `GET /seat` | Shows the case that's waiting for their vote |
| Juror | `POST /disputes/:id/vote` | Takes `refund` and `reason` |
| Anyone | `GET /healthz` | Says whether the service is up |

A `status` is `awaiting_answer`, `deliberating`, `appealable`, `final` or `settled`. `offers` is such
as `{"buyer": 5000, "seller": null}`, and a `settlement` such as
`{"refund": 3000, "seller_keeps": 5000, "how": "agreed"}`, where `how` may also be `conceded`.

Amounts are whole cents, up to 10^12. An id is 1 to 64 letters, digits, `-` or `_`, an item's name
up to 500 bytes, and a statement or a reason up to 4,000. A write that's listed with no fields takes
no body, or `{}`. A malformed body, or an unknown field, is 400. A refusal has a code in `error` and
a `message`. A write that's repeated with the same `Idempotency-Key` header is done once. Each such
key takes more memory than a trade, for a day. It keeps the reply, which for an offer is the whole
dispute. Reporting a trade is safe to repeat without one.

The data is kept in memory as well as on disk. With three million paid trades, that took 1 GB, and
starting took 11 s. A request for a seat compares the member's trades with those of each party that
it passes in the queue. That's quick for most members, but for a dealer who was passed over 100
shops, with two million trades between them, it took a second. Other requests go on meanwhile. The
case that's found is then checked again in a write, which gets about a second, and takes 0.1 s if
the member and a party both have 200,000 trades. If that case has just been filled, the search goes
on from there, and still holds up no other write.

Ending a key rewrites every undecided dispute that the member sits on, and each one where they have
an offer, in one change that other writes wait for. Reporting a juror's trade with a party does the
same for that party's disputes. With votes on 20,000 disputes that each held 20 KB of text, either
took 3 s, and needed a memory limit of 1.8 GB. With offers on 30,000 of 8 KB, ending a key took 3 s
and 0.9 GB. If memory is too short for it, the reply is 503 or 507 and nothing changes. Replacing the
key by `POST` still locks the member out until the request can be sent again, but their votes count
and their offers can be accepted meanwhile. Once the stored data itself has filled the memory, every
new trade gets 507, even a juror's. Ending their key then still works, if they have only a few seats.

## Older data

An earlier build's data opens as it is. Back it up first if you may want to go back, since a build
with older rules refuses what this one writes. A dispute from before there were offers has none,
and old trades count toward experience only if they were paid.

An upgrade takes away no seat, vote or award, even one that today's rules wouldn't allow:
- **An earlier build kept seats and votes through a new price.** Those votes still count, so an
  opinion may be above the price, though an award never is. For up to 24 hours, a juror who was
  shown the old price can still vote. To clear an undecided first panel, correct its trade to
  another price and back.
- **An earlier build kept a member's seats and votes when their key was ended,** and seated members
  whose trades were free. To take either off every undecided panel, issue them a key and end it.

## What's proved

These hold for every input, given that the store works as its authors say. They say nothing of a
request that panics, or runs out of time or memory. The first five groups cover every route and the
background job, including ones that are added later. A panel is undecided until it makes an award, or
its dispute is settled.

**Prices**
- Only the marketplace changes a price. A trade's buyer, seller and item never change, and no trade is
  removed.
- A dispute has its trade's parties and its current price, so a correction changes both or neither.
- A new price ends both offers on its dispute, and they still count toward each party's 20.
- A new price leaves its dispute with no seat, no vote and no award, so a juror only ever votes at
  the price that it had when they were seated. A seat that an earlier build kept through a
  correction is the exception ("Older data").
- A price never changes once its dispute has had an award or a settlement.

**Seats**
- Nobody is seated on their own dispute, or on that of someone with whom they have a reported trade
  or three partners in common at that time.
- Nobody keeps a seat or a vote on an undecided panel once their trade with a party is recorded.
  That its report succeeds is only tested.
- Nobody is seated without paid trades with three different members on the side where they sit.
- Ending a member's key takes away their seats and votes on undecided panels, and makes no award.
- Nobody sits twice on one dispute, counting lost seats and the appeal.
- Buyers and sellers have the same number of seats, and neither side fills more than its own.
- Members only take seats for themselves, and on the side that their paid trades give them at the time.

**Votes**
- A vote is only recorded by its own juror, on their unused seat, in time, and for no more than the
  price at that time.
- No vote ever comes to be above the price. Those that an earlier build left there are on fewer than
  half of their panel's seats.
- A vote never changes. A juror only loses their seat or vote by not voting in time, by trading with a
  party, when the marketplace ends their key, or by a new price. Once lost, it never comes back.

**Awards**
- A panel has an award exactly when every possible set of remaining votes would give the same one.
  That award is halfway between the two middle proposals, rounded down.
- A first award isn't final for 72 hours, and stays as it is unless a party appeals or settles in
  that time. After an appeal it's kept unchanged as the first award, and the new panel is larger.
- A final dispute never changes, so it's never settled.

**Offers and settlements**
- A dispute is settled only by one of its parties, and either at the other party's standing offer, or
  with everything going to the other party.
- A settlement leaves the seats, the award and any appeal as they were, and a settled dispute never
  changes.
- Only a party makes their own offer, for no more than the price, and at most 20 times on a dispute.
- Both offers end with a new price, an award or an appeal, and when the dispute becomes final or
  settled. Ending a party's key ends all of their offers. Otherwise only its party ends an offer.

**The functions behind today's routes**

These are proved of the functions that do the work. It's only tested that a route always calls its
function, gives it the right time, saves the change and sends back the answer.
- Every valid vote is accepted, and recorded as it was sent on the dispute that the path names.
- A correction gives the trade in the path the price that was sent. The same price changes nothing,
  and nor does a refusal. A new price is refused just when the trade has a dispute, and the price is
  0, or there has been an award or a settlement.
- A correction changes no other trade or dispute, and moves no status or deadline. Neither whether
  it's refused, nor what the parties and the marketplace are shown afterwards, depends on an
  undecided panel's seats or votes.
- A search finds the oldest case that's open to a volunteer, from where it starts. "Oldest" means the
  lowest id. They're seated on that case if it's still open to them, and are shown it. Otherwise they
  get the next that is, or the change asks for another search. If their last seat runs out as they
  ask, it's only proved that they aren't told that there's no case while there is one.
- A search is never part of a change. The change that seats a volunteer compares their trades with
  those of two parties at most.
- Experience and side are worked out from just the paid trades, by the rule in NOTES.md.
- Acting on a dispute's deadlines frees each late juror's seat, and the queue then offers it.
- The panels are 3 + 3 and 5 + 5, and the deadlines are set 48, 24 and 72 hours ahead.
- A dispute takes every valid offer, withdrawal, acceptance and concession, and one that it refuses
  changes nothing. An offer, an acceptance or a concession is for the amount that was sent, and an
  offer or a withdrawal changes nothing but the offers. No other route accepts or concedes.
- The two `GET` routes for disputes only show one to its parties and the marketplace.
- In what they're shown, each award's refund and remainder add up to the price, and neither is
  negative. Its opinions are the counted votes. That goes for a first award after an appeal too.
- They're shown the standing offers, and a settlement just when the status is `settled`. Its refund is
  the one that was settled on, and its two amounts add up to the price.
- What they're shown of a dispute doesn't depend on who its jurors are, their sides, who cast which
  vote, lost seats, or any vote on a panel that has made no award, even after a settlement.
- What a juror is shown of their case depends only on its id, the item, the price, both statements
  and their own seat, and so not on any offer.

Those last two only cover how a dispute or a case is shown. They don't cover what a refusal, another
route or the time that a reply takes may give away.

## What's checked at run time

A change is refused if it gives a trade a second dispute, or has a member owe two votes at once.
`State.rules` also checks many rules of the first five groups again.

## What's only tested

- That the store's ids sort by age, so that the lowest is the oldest, that the route for a seat
  searches the current data, searches again when it has to and saves the seat, and that the
  background job acts on each deadline.
- That a member who owes a vote is shown that same case, and that the routes for a seat, a complaint,
  an answer, an appeal and settling accept what they should. The real server is compared with a slow
  model over random histories, which covers these and the line above.
- That a settlement releases those who owe it a vote, and the order of the refusals for settling.
- Signing in, that only the buyer complains and only the seller answers, that the replies to writes
  only show a dispute to its parties, and the marketplace's routes. That includes that `DELETE` ends
  the key, however many votes or offers its member has, and that a 404 changes nothing. It also
  includes a correction's reply, and the order of its refusals.
- That a juror's trade with a party can be reported, however many of their disputes the juror has
  voted on. The compiler checks that the report has the same limits as ending a key, and
  slow/busy_juror.stet, which is run by hand, tries it with 20,000.
- That every write refuses a malformed body or an unknown field, and then saves nothing.
- That `GET /me` shows the experience that was worked out, and as fast for a dealer as for anyone.
- That data from before the rules on paid trades and ended keys opens with its seats and votes, and
  with no offers, and that votes and awards from an earlier build's corrections are as they were.
- That no reply or refusal, on any route, tells a party, the marketplace or another juror who has
  voted or lost a seat, or who gave which opinion. That's tried on a first panel and on an appeal,
  each with an expired and a struck seat, for the ending of a juror's key, and for corrections to
  above, among and below the votes. NOTES.md says what else a volunteer or the marketplace can find
  out.
- That no reply or refusal tells a party whether a settled dispute had votes, or tells a juror of an
  offer, or whether it was a settlement or an award that released them.
- That a member's request saves nothing unless it changes a dispute, and that a long search holds up
  no other write. slow/search.stet tries that one, and is run by hand.
- That acknowledged votes, settlements and corrections survive crashes, power losses and full disks,
  and that callers who act at the same time can't overfill a panel, vote after its award, appeal or
  settle twice, accept an offer that has just ended, dispute a trade as it's made free, or keep a seat
  by taking it as their trade with a party is reported or their key is ended.
