// The stored data, and the rules that every change to it has to pass.
import error
import server/saved_state { Tx }
import server/store
import ./dispute { Dispute }
import ./history { Trades }

// The hash of the token that a member signs in with.
pub data Key { hash: Text }
pub data KeyIndexes { hash: store.Index<Text> }

pub KeyIndexes is store.Indexes<Text, Key> {
  fn add_keys(edit self, _member: Text, key: Key) { @hash.add_unique(key.hash) }
}

pub data DisputeIndexes { trade: store.Index<Text>, party: store.Index<Text> }

pub DisputeIndexes is store.Indexes<Text, Dispute> {
  fn add_keys(edit self, _id: Text, dispute: Dispute) {
    @trade.add_unique(dispute.trade_id)
    @party.add(dispute.trade.buyer)
    @party.add(dispute.trade.seller)
  }
}

pub type State {
  pub keys: store.Table<Text, Key, store.InMemory, KeyIndexes> = store.Table(),  // by member
  pub trades: Trades = store.Table(),

  // Their ids are in the order that they were opened.
  pub disputes: store.Table<Text, Dispute, store.InMemory, DisputeIndexes> = store.Table(),
}

pub State is store.Tables

pub const database = saved_state.Database<State>.new()

// The role of the marketplace's own backend.
pub const marketplace_role = 1

pub State is saved_state.Stored {
  // A key can be revoked while a request that used it is still running.
  fn check_caller(self, user: saved_state.AppUser, _now: Moment) {
    hash = user.key_hash else return
    if @keys.count_by(it => it.hash, hash) == 0 { fail error.new(401, code: "key_revoked") }
  }

  fn rules(before: State, after: State, edit tx: Tx) {
    State { keys: _, trades, disputes: _ } = after

    trades_are_kept = trades.all_old_rows(before.trades, _ => false)
    tx.guard_rule("a trade is never edited or removed", trades_are_kept)
  }
}
