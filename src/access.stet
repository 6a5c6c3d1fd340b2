// Who is calling, and what they may see and do. Handlers don't test the caller themselves.
import codec
import error
import keys
import server/auth
import server/http { SignedIn }
import server/saved_state { Tx }
import ./dispute { Dispute }
import ./history { Trade }
import ./roles { marketplace_role, member_prefix, member_role }
import ./state { database }
import ./terms { Side }

pub fn sign_in(request: http.SignInRequest, marketplace_token: keys.Key) -> auth.SignIn<Text> {
  proof = auth.verify_key("MARKETPLACE_TOKEN", request.bearer(), marketplace_token) catch e {
    return auth.key_unavailable(e)
  }

  if proof is not none { return auth.by_proof(proof, marketplace_role) }

  auth.by_hash(request.bearer(), hash => {
    (id, _) = database.state().keys.find(it => it.hash, codec.hex(hash)) else return :unknown
    :found("{member_prefix}{id}", member_role)
  })
}

// Returns the caller's id in the marketplace, and refuses the marketplace itself.
pub fn member(caller: SignedIn<Text>) -> Str { member_with(caller.id) }

// The same inside a change, where `State.rules` knows the caller only from `tx`.
pub fn acting_member(tx: Tx) -> Str { member_with(tx.user_id) }

fn member_with(caller_id: Str) -> Str {
  caller_id.strip_prefix(member_prefix)
    else fail error.forbidden("Only a member can do that.", code: "not_a_member")
}

pub fn is_marketplace(caller: SignedIn<Text>) -> Bool { caller.role == marketplace_role }

// A staff route has tested this already, but `State.rules` knows the caller only from `tx`.
pub fn require_marketplace(tx: Tx) {
  if tx.role != marketplace_role { fail error.forbidden() }
}

// Returns the member's side in the trade. Anyone else gets 404, as if there were no such trade.
pub fn party(member_id: Str, trade: Trade) -> Side { error.found(trade.side_of(member_id)) }

pub fn require_party(tx: Tx, trade: Trade, side: Side) {
  if party(acting_member(tx), trade) != side {
    fail error.forbidden("That's for the other party to do.", code: "wrong_party")
  }
}

// Refuses a caller who may not follow a dispute about this trade. That includes its jurors.
pub fn require_reader(caller: SignedIn<Text>, trade: Trade) {
  if not is_marketplace(caller) { _ = party(member(caller), trade) }
}

// Returns the caller's id if they've ever had a seat on the dispute. Anyone else gets 404.
pub fn juror(tx: Tx, dispute: Dispute) -> Text {
  id = acting_member(tx)
  if not dispute.has_seated(id) { fail error.not_found() }
  id
}
