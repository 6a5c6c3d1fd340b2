// The stored data, and the rules that every change to it has to pass.
import error
import server/saved_state { Tx }
import server/store
import ./dispute { Dispute }
import ./history { Trades }
import ./terms { Side }

// The hash of the token that a member signs in with.
pub data Key { hash: Text }
pub data KeyIndexes { hash: store.Index<Text> }

pub KeyIndexes is store.Indexes<Text, Key> {
  fn add_keys(edit self, _member: Text, key: Key) { @hash.add_unique(key.hash) }
}

pub data DisputeIndexes {
  trade: store.Index<Text>,
  party: store.Index<Text>,
  vacancy: store.Index<Text>,  // the name of each side that has a free seat, so this is the queue
  awaited: store.Index<Text>,  // each juror who owes a vote
  judging: store.Index<(Text, Text)>,  // each sitting juror, with each party
  deadline: store.Due,
}

pub DisputeIndexes is store.Indexes<Text, Dispute> {
  fn add_keys(edit self, _id: Text, dispute: Dispute) {
    @trade.add_unique(dispute.trade_id)
    @party.add(dispute.trade.buyer)
    @party.add(dispute.trade.seller)
    for side in Side.all {
      if dispute.has_vacancy(side) { @vacancy.add(side.name) }
    }

    for seat in dispute.panel.awaited() { @awaited.add_unique(seat.juror) }
    for juror in dispute.panel.sitting() {
      @judging.add((juror, dispute.trade.buyer))
      @judging.add((juror, dispute.trade.seller))
    }

    @deadline.add(dispute.next_deadline())
  }
}

pub type State {
  pub keys: store.Table<Text, Key, store.InMemory, KeyIndexes> = store.Table(),  // by member
  pub trades: Trades = store.Table(),

  // Their ids are in the order that they were opened.
  pub disputes: store.Table<Text, Dispute, store.InMemory, DisputeIndexes> = store.Table(),
}

pub State is store.Tables

pub const database = saved_state.Database<State>.new()

// The role of the marketplace's own backend.
pub const marketplace_role = 1

pub State is saved_state.Stored {
  // A key can be revoked while a request that used it is still running.
  fn check_caller(self, user: saved_state.AppUser, _now: Moment) {
    hash = user.key_hash else return
    if @keys.count_by(it => it.hash, hash) == 0 { fail error.new(401, code: "key_revoked") }
  }

  fn rules(before: State, after: State, edit tx: Tx) {
    State { keys: _, trades, disputes } = after

    trades_are_kept = trades.all_old_rows(before.trades, _ => false)
    tx.guard_rule("a trade is never edited or removed", trades_are_kept)

    seats_strangers = disputes.all_changes(before.disputes, (_, was, now) => {
      if now is some(dispute) { new_jurors_are_strangers(trades, was, dispute) } else { true }
    })

    kept_seats_strangers =
      tx.keeps_rule("nobody is seated to judge a party they have traded with", seats_strangers)

    proved require kept_seats_strangers

    ends_judging = trades.all_changes(before.trades, (_, _, now) => {
      trade = now else return true
      disputes.count_by(it => it.judging, (trade.buyer, trade.seller)) == 0
        and disputes.count_by(it => it.judging, (trade.seller, trade.buyer)) == 0
    })

    tx.guard_rule("a juror who trades with a party stops judging them", ends_judging)

    // A Dispute can't list a juror twice, so with this nobody sits twice.
    remembers_jurors = disputes.all_changes(before.disputes, (_, was, now) => {
      if was is some(earlier) { now is some(later) and keeps_seats(earlier, later) } else { true }
    })

    kept_remembers_jurors =
      tx.keeps_rule("a dispute remembers everyone who has sat on it", remembers_jurors)
    proved require kept_remembers_jurors

    final_is_fixed = disputes.all_old_rows(before.disputes, dispute => dispute.stage is not :final)
    kept_final_is_fixed = tx.keeps_rule("a final dispute never changes", final_is_fixed)
    proved require kept_final_is_fixed
  }
}

fn new_jurors_are_strangers(trades: Trades, was: Dispute?, now: Dispute) -> Bool {
  now.panel.seats.all(seat => {
    (was is some(earlier) and earlier.has_seated(seat.juror))
      or not has_traded_with_party(trades, seat.juror, now)
  })
}

fn has_traded_with_party(trades: Trades, juror: Str, dispute: Dispute) -> Bool {
  history.have_traded(trades, juror, dispute.trade.buyer)
    or history.have_traded(trades, juror, dispute.trade.seller)
}

fn keeps_seats(earlier: Dispute, later: Dispute) -> Bool {
  earlier.panel.seats.all(seat => later.has_seated(seat.juror))
    and (earlier.appeal is none or later.appeal == earlier.appeal)
}
