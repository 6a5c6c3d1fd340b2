// What several of the rules ask about a change.
part of state

// Tests each dispute that was added or edited. The rule is given none for what a new one was.
inline fn all_saved_disputes(
  before: State,
  after: State,
  rule: fn(Dispute?, Dispute) -> Bool,
) -> Bool {
  after.disputes.all_changes(before.disputes, (_, was, now) => rule(was, now else return true))
}

// Tests each dispute that was edited, as it was and as it is.
inline fn all_edited_disputes(
  before: State,
  after: State,
  rule: fn(Dispute, Dispute) -> Bool,
) -> Bool {
  all_saved_disputes(before, after, (was, later) => rule(was else return true, later))
}

fn is_made_by(tx: Tx, member: Str) -> Bool { tx.user_id.strip_prefix(member_prefix) == member }

fn ends_key(before: State, after: State, member: Str, tx: Tx) -> Bool {
  tx.role == marketplace_role and before.keys.has(member) and not after.keys.has(member)
}

fn has_traded_with_party(trades: Trades, juror: Str, dispute: Dispute) -> Bool {
  history.have_traded(trades, juror, dispute.trade.buyer)
    or history.have_traded(trades, juror, dispute.trade.seller)
}
