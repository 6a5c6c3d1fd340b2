// The stored data, and the rules that every change to it has to pass.
import server/saved_state { Tx }
import server/store
import ./history { Trades }

pub type State { pub trades: Trades = store.Table() }
pub State is store.Tables

pub const database = saved_state.Database<State>.new()

// The role of the marketplace's own backend.
pub const marketplace_role = 1

pub State is saved_state.Stored {
  fn rules(before: State, after: State, edit tx: Tx) {
    State { trades } = after

    trades_are_kept = trades.all_old_rows(before.trades, _ => false)
    tx.guard_rule("a trade is never edited or removed", trades_are_kept)
  }
}
