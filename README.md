# Juries of Buyers and Sellers

An HTTP service in which experienced members of a secondhand marketplace decide its disputes.

The marketplace reports its trades and gets each member a key. A buyer complains about a trade, and
the seller has 48 hours to answer. Volunteers then ask for a case, and are seated on the oldest one
that they may judge: three buyers and three sellers, with no close trading link to either party. Each
has 24 hours to propose a refund and give a reason, or their seat goes to someone else. The middle
proposal is the award, which is made as soon as the remaining votes can't change it. For 72 hours
either party may appeal to ten new jurors, whose award is final. The service moves no money: the
marketplace pays out once a dispute's `status` is `final`.

[NOTES.md](NOTES.md) says what "experienced", "close" and "middle" mean here.

## Running it

    stet build
    export MARKETPLACE_TOKEN=choose-a-long-random-secret
    tmp/main

It listens on `HOST`:`PORT` (127.0.0.1:8080), and keeps its data in the folder `DATA` (data/).
In another shell, with the same `MARKETPLACE_TOKEN`, this takes a dispute as far as its award:

```sh
call() { curl -s -X "$2" "127.0.0.1:8080$3" -H "Authorization: Bearer $1" ${4:+--json "$4"}; echo; }
field() { sed "s/.*\"$1\":\"\([^\"]*\)\".*/\1/"; }
key() { call "$MARKETPLACE_TOKEN" POST "/members/$1/key" | field token; }
trade() {
  call "$MARKETPLACE_TOKEN" PUT "/trades/$1" \
    "{\"buyer\": \"$2\", \"seller\": \"$3\", \"item\": \"Brass lamp\", \"price\": 8000}"
}

trade lamp ann bo
ann=$(key ann) bo=$(key bo)
id=$(call "$ann" POST /disputes \
  '{"trade": "lamp", "problem": "damaged", "statement": "The shade is cracked."}' | field id)
call "$bo" POST "/disputes/$id/answer" '{"statement": "It was whole when I sent it."}'

# Cy and Di become experienced buyers, and Ed and Flo experienced sellers.
for n in 1 2 3; do trade "a$n" cy ed; trade "b$n" di flo; done

# Four of six agree, so the last two seats aren't needed.
for name in cy di ed flo; do
  juror=$(key $name)
  call "$juror" POST /seat
  call "$juror" POST "/disputes/$id/vote" '{"refund": 2500, "reason": "A shade costs about that."}'
done

call "$ann" GET "/disputes/$id"    # "award":{"refund":2500,"seller_keeps":5500,"opinions":[…]}
```

## Routes

| Caller | Route | What it does |
|-|-|-|
| Marketplace | `PUT /trades/:id` | Records `buyer`, `seller`, `item` and `price`. It can be repeated, but not changed |
| Marketplace | `POST /members/:member/key` | Returns the member's new `token`, and ends their old one |
| Marketplace | `DELETE /members/:member/key` | Ends the member's token |
| Member | `GET /me` | Shows their purchases and sales, and the side that they'd sit on |
| Buyer | `POST /disputes` | Takes `trade`, `problem` (`damaged` or `not_as_described`) and `statement` |
| Seller | `POST /disputes/:id/answer` | Takes `statement` |
| Party, marketplace | `GET /disputes/:id` | Shows the `status`, its `deadline`, the `award` and any `appeal` |
| Party, marketplace | `GET /disputes` | Lists them, newest first. It takes `limit`, and a page's `next` as `from` |
| Party | `POST /disputes/:id/appeal` | Sets the award aside, and queues the case for the larger panel |
| Member | `POST /seat` | Seats them and shows the case, or answers 204 if there's none for them |
| Juror | `GET /seat` | Shows the case that's waiting for their vote |
| Juror | `POST /disputes/:id/vote` | Takes `refund` and `reason` |
| Anyone | `GET /healthz` | Says whether the service is up |

A `status` is `awaiting_answer`, `deliberating`, `appealable` or `final`. Amounts are whole cents, up
to 10^12. An id is 1 to 64 letters, digits, `-` or `_`, an item's name up to 500 bytes, and a statement
or a reason up to 4,000. A refusal has a code in `error` and a `message`. A write that's repeated with
the same `Idempotency-Key` header is done once.

The data is kept in memory as well as on disk. With 600,000 trades and 10,000 open disputes, that
took 130 MB, and the slowest request for a seat, between two dealers with 200,000 trades each, took
0.14 s. A write gets about a second, so histories ten times as long would need a different search.

## What's proved

These hold for every input, given that the store works as its authors say.

- Nobody is seated on their own dispute, or on that of someone they have a reported trade with.
- Nobody sits twice on one dispute, counting lost seats and the appeal.
- Buyers and sellers have the same number of seats, and neither side fills more than its own.
- A vote is only recorded on its juror's own unused seat, in time, and for no more than the price.
- A panel has an award only if every possible set of remaining votes would give the same one. That
  award is halfway between the two middle proposals, rounded down.
- The refund and the seller's remainder in a dispute's award add up to the price, and neither is
  negative.
- A final dispute never changes.

## What's checked at run time

A change is refused if it edits or removes a trade, leaves a juror judging a party after a trade
between them, gives a trade a second dispute, or has a member owe two votes at once.

## What's only tested

- Which side a member sits on, the counting of partners in common, and the order of the queue.
- That a free seat is offered, that a case closes as soon as it can, and that deadlines are acted on.
  These and the ones above are compared with a slow model, over random histories.
- The panels' sizes, who may call each route, and that no reply names a juror or shows a vote before
  the award.
- That acknowledged votes survive crashes, power losses and full disks, and that callers who act at
  the same time can't overfill a panel, vote after its award or appeal twice.
