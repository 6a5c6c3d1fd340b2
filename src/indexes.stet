// The ways to find a stored key or dispute, other than by its id.
import server/store
import ./dispute { Dispute }
import ./history { Trade }
import ./state { Key }
import ./terms { Side }

pub data KeyIndexes { hash: store.Index<Text> }

pub KeyIndexes is store.Indexes<Text, Key> {
  fn add_keys(edit self, _member: Text, key: Key) { @hash.add_unique(key.hash) }
}

pub data DisputeIndexes {
  trade: store.Index<Text>,
  party: store.Index<Text>,
  vacancy: store.Index<Text>,  // the name of each side that has a free seat, so this is the queue
  awaited: store.Index<Text>,  // each juror who owes a vote
  sitting: store.Index<Text>,  // each juror who has a say in an award that's still to be made
  judging: store.Index<(Text, Text)>,  // each sitting juror, with each party
  offering: store.Index<Text>,  // each party who has a standing offer
  deadline: store.Due,
}

pub DisputeIndexes is store.Indexes<Text, Dispute> {
  fn add_keys(edit self, _id: Text, dispute: Dispute) {
    claim every key: (Text, Text) {
      @judging.has(key)
        == ((old @judging).has(key)
          or pairs_juror_with_party(dispute.sitting(), dispute.trade, key))
    }

    claim every key: Text {
      @sitting.has(key) == ((old @sitting).has(key) or dispute.sitting().has(key))
    }

    claim every key: Text {
      @offering.has(key) == ((old @offering).has(key) or dispute.has_offer_by(key))
    }

    claim every side: Side {
      if dispute.has_vacancy(side) { @vacancy.has(side.name) }
    }

    claim every key: Text {
      @party.has(key) == ((old @party).has(key) or dispute.trade.side_of(key) is not none)
    }

    claim every key: Text {
      @trade.has(key) == ((old @trade).has(key) or key == dispute.trade_id)
    }

    @trade.add_unique(dispute.trade_id)
    @party.add(dispute.trade.buyer)
    @party.add(dispute.trade.seller)
    for side in Side.all {
      if dispute.has_vacancy(side) { @vacancy.add(side.name) }
    }

    for seat in dispute.awaited() { @awaited.add_unique(seat.juror) }

    spec sitting = dispute.sitting()
    for done, juror in dispute.sitting() {
      invariant every key: (Text, Text) {
        @judging.has(key)
          == ((old @judging).has(key)
            or pairs_juror_with_party(sitting[..done], dispute.trade, key))
      }

      invariant every key: Text {
        @sitting.has(key) == ((old @sitting).has(key) or sitting[..done].has(key))
      }

      @sitting.add(juror)
      @judging.add((juror, dispute.trade.buyer))
      @judging.add((juror, dispute.trade.seller))
    }

    if dispute.offers.buyer.standing is not none { @offering.add(dispute.trade.buyer) }
    if dispute.offers.seller.standing is not none { @offering.add(dispute.trade.seller) }
    @deadline.add(dispute.next_deadline())
  }
}

spec fn pairs_juror_with_party(jurors: [Text], trade: Trade, key: (Text, Text)) -> Bool {
  jurors.has(key.0) and (key.1 == trade.buyer or key.1 == trade.seller)
}
