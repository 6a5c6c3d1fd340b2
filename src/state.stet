// The stored data, and the list of rules that every change to it has to pass.
part rules/awards, rules/changes, rules/offers, rules/prices, rules/seats, rules/votes

import error
import server/saved_state { Tx }
import server/store
import ./dispute { Dispute, Settlement }
import ./history { Trade, Trades }
import ./indexes { DisputeIndexes, KeyIndexes }
import ./offers { Position }
import ./panel { Seat }
import ./roles { marketplace_role, member_prefix }

// The hash of the token that a member signs in with.
pub data Key { hash: Text }

pub type State {
  pub keys: store.Table<Text, Key, store.InMemory, KeyIndexes> = store.Table(),  // by member
  pub trades: Trades = store.Table(),

  // Their ids are in the order that they were opened.
  pub disputes: store.Table<Text, Dispute, store.InMemory, DisputeIndexes> = store.Table(),
}

pub State is store.Tables

// Whether that dispute has been neither added nor removed since `before`, and passes `test` as it
// was and as it is.
pub spec fn State.changed_as(
  self,
  before: State,
  id: Str,
  test: fn(Dispute, Dispute) -> Bool,
) -> Bool {
  match (before.disputes.row(id), @disputes.row(id)) {
    (some(earlier), some(later)) => test(earlier, later)
    (none, none) => true
    else => false
  }
}

pub const database = saved_state.Database<State>.new()

pub State is saved_state.Stored {
  // A key can be ended while a request that used it is still running.
  fn check_caller(self, user: saved_state.AppUser, _now: Moment) {
    hash = user.key_hash else return
    if @keys.count_by(it => it.hash, hash) == 0 { fail error.new(401, code: "key_revoked") }
  }

  // Each rule is written out in rules/, and a change that breaks several is logged under the first.
  //
  // All of them are tested on every change. Most use `keeps_rule`, which also has it proved that no
  // route or job breaks them. Four use `guard_rule`, which only tests. They use an index to catch a
  // dispute that a change should have edited and didn't, and the last lines here prove the same of
  // the rows themselves.
  fn rules(before: State, after: State, edit tx: Tx) {
    trade_only_changes_in_price(before, after, edit tx)
    final_dispute_never_changes(before, after, edit tx)
    settled_dispute_never_changes(before, after, edit tx)
    dispute_follows_its_trade(before, after, edit tx)
    correction_reaches_its_dispute(before, after, edit tx)
    new_juror_is_a_stranger(before, after, edit tx)
    new_seat_is_its_callers(before, after, edit tx)
    trade_with_a_party_ends_judging(before, after, edit tx)
    ended_key_ends_judging(before, after, edit tx)
    ended_key_ends_offers(before, after, edit tx)
    dispute_remembers_its_jurors(before, after, edit tx)
    seat_only_changes_fairly(before, after, edit tx)
    new_price_clears_the_panel(before, after, edit tx)
    award_stands_unless_appealed_or_settled(before, after, edit tx)
    first_award_can_be_appealed(before, after, edit tx)
    settlement_needs_consent(before, after, edit tx)
    offer_only_changes_fairly(before, after, edit tx)

    // These look at every row, so they're only proved, and never run.
    if not tx.skips_proof {
      // What the four rules that use `guard_rule` are for, in the order above.
      proved require if before.prices_agree() { after.prices_agree() }
      proved require if before.is_valid() { after.is_valid() }
      proved require ended_keys_have_no_say(before, after)
      proved require ended_keys_have_no_offer(before, after)

      proved require seats_nobody_close(before, after)
      proved require seats_nobody_inexperienced(before, after)
      proved require puts_no_vote_above_price(before, after)
    }
  }
}

pub proof fn new_state_is_valid() { claim State {}.is_valid() and State {}.prices_agree() }
