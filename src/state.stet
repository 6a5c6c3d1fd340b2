// The stored data, and the rules that every change to it has to pass.
import error
import server/saved_state { Tx }
import server/store
import ./dispute { Dispute, Settlement }
import ./history { Trade, Trades }
import ./indexes { DisputeIndexes, KeyIndexes }
import ./offers { Position }
import ./panel { Seat }
import ./roles { marketplace_role, member_prefix }

// The hash of the token that a member signs in with.
pub data Key { hash: Text }

pub type State {
  pub keys: store.Table<Text, Key, store.InMemory, KeyIndexes> = store.Table(),  // by member
  pub trades: Trades = store.Table(),

  // Their ids are in the order that they were opened.
  pub disputes: store.Table<Text, Dispute, store.InMemory, DisputeIndexes> = store.Table(),
}

pub State is store.Tables

// What's true of every stored dispute, including those that a change doesn't touch.
pub spec fn State.is_valid(self) -> Bool {
  every id: Text {
    if @disputes.row(id) is some(dispute) { has_only_strangers(@trades, dispute) }
  }
}

// Nobody has a say in an award that's still to be made if they have traded with a party.
spec fn has_only_strangers(trades: Trades, dispute: Dispute) -> Bool {
  every juror: Text {
    if dispute.gives_say(juror) {
      not history.are_partners(trades, juror, dispute.trade.buyer)
        and not history.are_partners(trades, juror, dispute.trade.seller)
    }
  }
}

// Each dispute has its trade as that is now, so no correction misses one.
spec fn State.prices_agree(self) -> Bool {
  every id: Text {
    if @disputes.row(id) is some(dispute) { @trades.row(dispute.trade_id) == dispute.trade }
  }
}

pub proof fn new_state_is_valid() { claim State {}.is_valid() and State {}.prices_agree() }

pub const database = saved_state.Database<State>.new()

pub State is saved_state.Stored {
  // A key can be revoked while a request that used it is still running.
  fn check_caller(self, user: saved_state.AppUser, _now: Moment) {
    hash = user.key_hash else return
    if @keys.count_by(it => it.hash, hash) == 0 { fail error.new(401, code: "key_revoked") }
  }

  fn rules(before: State, after: State, edit tx: Tx) {
    State { keys, trades, disputes } = after

    trades_are_kept = trades.all_changes(before.trades, (_, was, now) => {
      earlier = was else return true
      later = now else return false
      tx.role == marketplace_role and later == Trade { ..earlier, price: later.price }
    })

    kept_trades_are_kept =
      tx.keeps_rule("a trade only changes in its price, by the marketplace", trades_are_kept)
    proved require kept_trades_are_kept

    final_is_fixed = disputes.all_old_rows(before.disputes, dispute => dispute.stage is not :final)
    kept_final_is_fixed = tx.keeps_rule("a final dispute never changes", final_is_fixed)
    proved require kept_final_is_fixed

    settled_is_fixed =
      disputes.all_old_rows(before.disputes, dispute => dispute.stage is not :settled(_))
    kept_settled_is_fixed = tx.keeps_rule("a settled dispute never changes", settled_is_fixed)
    proved require kept_settled_is_fixed

    follows_trade = disputes.all_changes(before.disputes, (_, was, now) => {
      dispute = now else return true
      earlier = was else return trades.get(dispute.trade_id) == dispute.trade
      price = dispute.trade.price
      dispute.trade_id == earlier.trade_id
        and dispute.trade == Trade { ..earlier.trade, price }
        and (price == earlier.trade.price or trades.get(dispute.trade_id)?.price == price)
    })

    kept_follows_trade = tx.keeps_rule("a dispute has its trade's parties and price", follows_trade)
    proved require kept_follows_trade

    corrects_dispute = trades.all_changes(before.trades, (id, was, now) => {
      if was is none { return true }
      (_, dispute) = disputes.find(it => it.trade, id) else return true
      now == dispute.trade
    })

    tx.guard_rule("a trade's price is corrected in its dispute too", corrects_dispute)

    seats_strangers = disputes.all_changes(before.disputes, (_, was, now) => {
      if now is some(dispute) { new_jurors_are_strangers(trades, was, dispute) } else { true }
    })

    kept_seats_strangers =
      tx.keeps_rule("nobody is seated to judge a party they have traded with", seats_strangers)

    proved require kept_seats_strangers

    seats_volunteers = disputes.all_changes(before.disputes, (_, was, now) => {
      if now is some(dispute) { new_seats_are_fair(trades, was, dispute, tx) } else { true }
    })

    kept_seats_volunteers =
      tx.keeps_rule("a new seat is its caller's, unused, and on their own side", seats_volunteers)
    proved require kept_seats_volunteers

    ends_judging = trades.all_changes(before.trades, (_, _, now) => {
      trade = now else return true
      disputes.count_by(it => it.judging, (trade.buyer, trade.seller)) == 0
        and disputes.count_by(it => it.judging, (trade.seller, trade.buyer)) == 0
    })

    tx.guard_rule("a juror who trades with a party stops judging them", ends_judging)

    ends_sitting = keys.all_changes(before.keys, (member, _, now) => {
      now is not none or disputes.count_by(it => it.sitting, member) == 0
    })

    tx.guard_rule("a member whose key is ended stops judging", ends_sitting)

    ends_offering = keys.all_changes(before.keys, (member, _, now) => {
      now is not none or disputes.count_by(it => it.offering, member) == 0
    })

    tx.guard_rule("a member whose key is ended has no standing offer", ends_offering)

    // A Dispute can't list a juror twice, so with this nobody sits twice.
    remembers_jurors = disputes.all_changes(before.disputes, (_, was, now) => {
      if was is some(earlier) { now is some(later) and keeps_seats(earlier, later) } else { true }
    })

    kept_remembers_jurors =
      tx.keeps_rule("a dispute remembers everyone who has sat on it", remembers_jurors)
    proved require kept_remembers_jurors

    protects_votes = disputes.all_changes(before.disputes, (_, was, now) => {
      if (was, now) is (some(earlier), some(later)) {
        seats_change_fairly(before, after, earlier, later, tx)
      } else {
        true
      }
    })

    kept_protects_votes = tx.keeps_rule(
      "only its juror's vote, its deadline, a trade, an ended key or a new price changes a seat",
      protects_votes,
    )
    proved require kept_protects_votes

    // A juror is shown the price when they're seated, and may never look again.
    ends_seats = disputes.all_changes(before.disputes, (_, was, now) => {
      (some(earlier), some(later)) = (was, now) else return true
      later.trade.price == earlier.trade.price
        or (later.panel.award is none
          and later.panel.seats.all(seat => seat.status is :expired | :struck))
    })

    kept_ends_seats = tx.keeps_rule("a new price leaves no seat, vote or award", ends_seats)
    proved require kept_ends_seats

    awards_stand = disputes.all_changes(before.disputes, (_, was, now) => {
      if (was, now) is (some(earlier), some(later)) {
        award_stands(earlier, later, tx)
      } else {
        true
      }
    })

    kept_awards_stand =
      tx.keeps_rule("an award stands unless a party appeals or settles in time", awards_stand)
    proved require kept_awards_stand

    allows_appeal = disputes.all_changes(before.disputes, (_, was, now) => {
      later = now else return true
      is_first_award =
        was?.panel.award is none and later.panel.award is not none and later.appeal is none
      not is_first_award or later.stage == :appealable(tx.now + 72h)
    })

    kept_allows_appeal = tx.keeps_rule("a first award can be appealed for 72 hours", allows_appeal)
    proved require kept_allows_appeal

    needs_consent = disputes.all_changes(before.disputes, (_, was, now) => {
      later = now else return true
      :settled(settlement) = later.stage else return true
      earlier = was else return false
      has_consent(earlier, settlement, tx)
        and later.panel == earlier.panel
        and later.appeal == earlier.appeal
    })

    kept_needs_consent =
      tx.keeps_rule("only a party who accepts or concedes settles a dispute", needs_consent)
    proved require kept_needs_consent

    protects_offers = disputes.all_changes(before.disputes, (_, was, now) => {
      later = now else return true
      earlier = was else return later.offers.are_ended()
      offers_change_fairly(before, after, earlier, later, tx)
    })

    kept_protects_offers =
      tx.keeps_rule("only its party, new facts or an ended key changes an offer", protects_offers)
    proved require kept_protects_offers

    if not tx.skips_proof {
      proved require if before.is_valid() { after.is_valid() }
      proved require if before.prices_agree() { after.prices_agree() }
      proved require seats_nobody_close(before, after)
      proved require seats_nobody_inexperienced(before, after)
      proved require puts_no_vote_above_price(before, after)
      proved require ended_keys_have_no_say(before, after)
      proved require ended_keys_have_no_offer(before, after)
    }
  }
}

// Finding partners in common is slow, so this rule is only proved, and not run again.
spec fn seats_nobody_close(before: State, after: State) -> Bool {
  every id: Text {
    if after.disputes.row(id) is some(now) {
      every seat in now.panel.seats {
        (before.disputes.row(id) is some(earlier) and earlier.has_seated(seat.juror))
          or (not history.is_close(after.trades, seat.juror, now.trade.buyer)
            and not history.is_close(after.trades, seat.juror, now.trade.seller))
      }
    }
  }
}

// This says what `new_seats_are_fair` is for, in terms of the stored trades alone.
spec fn seats_nobody_inexperienced(before: State, after: State) -> Bool {
  every id: Text {
    if after.disputes.row(id) is some(now) {
      every seat in now.panel.seats {
        (before.disputes.row(id) is some(earlier) and earlier.has_seated(seat.juror))
          or history.has_three_paid_partners(after.trades, seat.juror, seat.side)
      }
    }
  }
}

// A vote is only above the price if it was already, as an earlier build could leave it.
spec fn puts_no_vote_above_price(before: State, after: State) -> Bool {
  every id: Text {
    if after.disputes.row(id) is some(now) {
      every seat in now.panel.seats {
        if seat.status is :voted(vote) and vote.refund > now.trade.price {
          before.disputes.row(id) is some(earlier)
            and earlier.trade.price == now.trade.price
            and earlier.panel.seats.has(seat)
        }
      }
    }
  }
}

// The change that ends a key makes no award with that member's vote, and leaves them no say in one.
spec fn ended_keys_have_no_say(before: State, after: State) -> Bool {
  every member: Text {
    every id: Text {
      if before.keys.has(member)
          and not after.keys.has(member)
          and after.disputes.row(id) is some(now) {
        not now.gives_say(member)
          and (now.panel.award is none or before.disputes.row(id)?.panel == now.panel)
      }
    }
  }
}

spec fn ended_keys_have_no_offer(before: State, after: State) -> Bool {
  every member: Text {
    every id: Text {
      if before.keys.has(member)
          and not after.keys.has(member)
          and after.disputes.row(id) is some(now) {
        not now.has_offer_by(member)
      }
    }
  }
}

fn new_jurors_are_strangers(trades: Trades, was: Dispute?, now: Dispute) -> Bool {
  now.panel.seats.all(seat => {
    (was is some(earlier) and earlier.has_seated(seat.juror))
      or not has_traded_with_party(trades, seat.juror, now)
  })
}

fn new_seats_are_fair(trades: Trades, was: Dispute?, now: Dispute, tx: Tx) -> Bool {
  now.panel.seats.all(seat => {
    (was is some(earlier) and earlier.has_seated(seat.juror))
      or (is_made_by(tx, seat.juror)
        and seat.status is :due_by(_)
        and seat.side == history.experience(trades, seat.juror).side)
  })
}

fn has_traded_with_party(trades: Trades, juror: Str, dispute: Dispute) -> Bool {
  history.have_traded(trades, juror, dispute.trade.buyer)
    or history.have_traded(trades, juror, dispute.trade.seller)
}

fn keeps_seats(earlier: Dispute, later: Dispute) -> Bool {
  earlier.panel.seats.all(seat => later.has_seated(seat.juror))
    and (earlier.appeal is none or later.appeal == earlier.appeal)
}

fn is_made_by(tx: Tx, member: Str) -> Bool { tx.user_id.strip_prefix(member_prefix) == member }

fn ends_key(before: State, after: State, member: Str, tx: Tx) -> Bool {
  tx.role == marketplace_role and before.keys.has(member) and not after.keys.has(member)
}

fn seats_change_fairly(
  before: State,
  after: State,
  earlier: Dispute,
  later: Dispute,
  tx: Tx,
) -> Bool {
  // An appeal moves the panel that was sitting.
  seats = if earlier.appeal is none and later.appeal is some(appeal) {
    appeal.first_panel.seats
  } else {
    later.panel.seats
  }

  has_new_price = later.trade.price != earlier.trade.price
  seats.size >= earlier.panel.seats.size and every at, was in earlier.panel.seats {
    seat_changes_fairly(before, after, earlier, was, seats[at], tx)
      or (has_new_price and seats[at] == Seat { ..was, status: :struck })
  }
}

fn seat_changes_fairly(
  before: State,
  after: State,
  dispute: Dispute,
  was: Seat,
  now: Seat,
  tx: Tx,
) -> Bool {
  if now.juror != was.juror or now.side != was.side { return false }
  if now.status == was.status { return true }

  match now.status {
    :voted(vote) => was.status is :due_by(due)
      and tx.now < due
      and is_made_by(tx, was.juror)
      and vote.refund <= dispute.trade.price
    :expired => was.status is :due_by(due) and due <= tx.now
    :struck => has_traded_with_party(after.trades, was.juror, dispute)
      or ends_key(before, after, was.juror, tx)
    :due_by(_) => false
  }
}

fn award_stands(earlier: Dispute, later: Dispute, tx: Tx) -> Bool {
  :appealable(due) = earlier.stage else return later.appeal == earlier.appeal

  if earlier.appeal is none and later.appeal is some(appeal) {
    appellant = if appeal.by is :buyer { earlier.trade.buyer } else { earlier.trade.seller }
    return appeal.first_panel == earlier.panel and tx.now < due and is_made_by(tx, appellant)
  }

  later.panel == earlier.panel and match later.stage {
    :final => due <= tx.now
    :settled(_) => tx.now < due
    else => later.stage == earlier.stage
  }
}

// Whether the caller takes what the other party had offered, or gives them everything.
fn has_consent(dispute: Dispute, settlement: Settlement, tx: Tx) -> Bool {
  (by_buyer, by_seller) =
    (is_made_by(tx, dispute.trade.buyer), is_made_by(tx, dispute.trade.seller))
  match settlement.how {
    :agreed => (by_buyer and dispute.offers.seller.standing == settlement.refund)
      or (by_seller and dispute.offers.buyer.standing == settlement.refund)
    :conceded => (by_buyer and settlement.refund == 0)
      or (by_seller and settlement.refund == dispute.trade.price)
  }
}

fn offers_change_fairly(
  before: State,
  after: State,
  earlier: Dispute,
  later: Dispute,
  tx: Tx,
) -> Bool {
  (was, now) = (earlier.offers, later.offers)
  has_new_facts = later.trade.price != earlier.trade.price
    or later.panel.award != earlier.panel.award
    or later.appeal != earlier.appeal
    or later.stage is :final | :settled(_)
  if has_new_facts {
    return now.are_ended()
      and now.buyer.made == was.buyer.made
      and now.seller.made == was.seller.made
  }

  offer_changes_fairly(before, after, earlier.trade.buyer, was.buyer, now.buyer, tx)
    and offer_changes_fairly(before, after, earlier.trade.seller, was.seller, now.seller, tx)
}

fn offer_changes_fairly(
  before: State,
  after: State,
  party: Str,
  was: Position,
  now: Position,
  tx: Tx,
) -> Bool {
  if now.made != was.made {
    return is_made_by(tx, party) and was.made < 20 and now.made == was.made + 1
  }

  now.standing == was.standing
    or (now.standing is none and (is_made_by(tx, party) or ends_key(before, after, party, tx)))
}
