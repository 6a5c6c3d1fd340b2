// The rules on offers and settlements.
part of state

fn settled_dispute_never_changes(before: State, after: State, edit tx: Tx) {
  holds = after.disputes.all_old_rows(before.disputes, dispute => dispute.stage is not :settled(_))
  is_kept = tx.keeps_rule("a settled dispute never changes", holds)
  proved require is_kept
}

fn settlement_needs_consent(before: State, after: State, edit tx: Tx) {
  holds = all_saved_disputes(before, after, (was, later) => {
    :settled(settlement) = later.stage else return true
    earlier = was else return false
    has_consent(earlier, settlement, tx)
      and later.panel == earlier.panel
      and later.appeal == earlier.appeal
  })

  is_kept = tx.keeps_rule("only a party who accepts or concedes settles a dispute", holds)
  proved require is_kept
}

// Whether the caller takes what the other party had offered, or gives them everything.
fn has_consent(dispute: Dispute, settlement: Settlement, tx: Tx) -> Bool {
  (by_buyer, by_seller) =
    (is_made_by(tx, dispute.trade.buyer), is_made_by(tx, dispute.trade.seller))
  match settlement.how {
    :agreed => (by_buyer and dispute.offers.seller.standing == settlement.refund)
      or (by_seller and dispute.offers.buyer.standing == settlement.refund)
    :conceded => (by_buyer and settlement.refund == 0)
      or (by_seller and settlement.refund == dispute.trade.price)
  }
}

fn offer_only_changes_fairly(before: State, after: State, edit tx: Tx) {
  holds = all_saved_disputes(before, after, (stored, later) => {
    earlier = stored else return later.offers.are_ended()
    (was, now) = (earlier.offers, later.offers)
    has_new_facts = later.trade.price != earlier.trade.price
      or later.panel.award != earlier.panel.award
      or later.appeal != earlier.appeal
      or later.stage is :final | :settled(_)
    if has_new_facts {
      return now.are_ended()
        and now.buyer.made == was.buyer.made
        and now.seller.made == was.seller.made
    }

    is_fair_to_party(before, after, earlier.trade.buyer, was.buyer, now.buyer, tx)
      and is_fair_to_party(before, after, earlier.trade.seller, was.seller, now.seller, tx)
  })

  is_kept = tx.keeps_rule("only its party, new facts or an ended key changes an offer", holds)
  proved require is_kept
}

fn is_fair_to_party(
  before: State,
  after: State,
  party: Str,
  was: Position,
  now: Position,
  tx: Tx,
) -> Bool {
  if now.made != was.made {
    return is_made_by(tx, party) and was.made < 20 and now.made == was.made + 1
  }

  now.standing == was.standing
    or (now.standing is none and (is_made_by(tx, party) or ends_key(before, after, party, tx)))
}

fn ended_key_ends_offers(before: State, after: State, edit tx: Tx) {
  holds = after.keys.all_changes(before.keys, (member, _, now) => {
    now is not none or after.disputes.count_by(it => it.offering, member) == 0
  })

  tx.guard_rule("a member whose key is ended has no standing offer", holds)
}

spec fn ended_keys_have_no_offer(before: State, after: State) -> Bool {
  every member: Text {
    every id: Text {
      if before.keys.has(member)
          and not after.keys.has(member)
          and after.disputes.row(id) is some(now) {
        not now.has_offer_by(member)
      }
    }
  }
}
